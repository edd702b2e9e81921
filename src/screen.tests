// Reads a frame back as a player sees it: as pixels and their colors.
import extra/tui { Color, Frame, Style }
import ./geometry { stage_width }
import ./picture { Ink, Picture, stage_rows }

const unused_ink: Ink = 0

pub type Hue = white | gray | red | green | blue | other

// The first 216 colors from 16 on mix six levels each of red, green and blue. The rest are grays.
pub fn hue(color: Color) -> Hue {
  :numbered(ink) = color else return :other
  if ink >= 232 { return :gray }
  mix = Int(ink) - 16
  (red, green, blue) = (mix / 36, mix / 6 % 6, mix % 6)
  dimmest = min(red, min(green, blue))
  if max(red, max(green, blue)) - dimmest <= 1 {
    return if dimmest >= 3 { :white } else { :gray }
  }

  if red > green and green == blue { return :red }
  if green > max(red, blue) { return :green }
  if blue > red { :blue } else { :other }
}

// Returns the frame as it's shown by a terminal that has just 16 colors.
pub fn in_16_colors(frame: Frame) -> Frame {
  var display = tui.Display.new(tui.Modes { palette: :ansi16 })
  var terminal = tui.Pane.new(frame.columns, frame.rows, 0)
  _ = terminal.push(display.draw(frame).bytes)
  terminal.frame(0)
}

// Returns the name of one of the 16 colors, whether it's bright or dark. Bright black is gray.
pub fn basic_name(color: Color) -> Str {
  match color {
    :black | :numbered(0) => "black"
    :numbered(8) => "gray"
    :red | :numbered(1 | 9) => "red"
    :green | :numbered(2 | 10) => "green"
    :yellow | :numbered(3 | 11) => "yellow"
    :blue | :numbered(4 | 12) => "blue"
    :magenta | :numbered(5 | 13) => "magenta"
    :cyan | :numbered(6 | 14) => "cyan"
    :white | :numbered(7 | 15) => "white"
    else => panic("it isn't one of the 16")
  }
}

pub data Cell { glyph: Char, style: Style }

pub type Screen { rows: List<List<Cell>>, stage_top: Int, backdrop: List<Color> }

pub fn Screen.of(frame: Frame, stage_top: Int, backdrop: [Ink]) -> Screen {
  rows = frame.runs().map(runs => {
    runs.flat_map(run => run.text.char_list().map(glyph => Cell { glyph, style: run.style }))
  })

  Screen { rows, stage_top, backdrop: backdrop.map(ink => Color.numbered(ink)) }
}

// Returns what `paint` draws on an empty stage.
pub fn painted(paint: fn(edit Picture)) -> Screen {
  var canvas = Picture.new((_, _) => unused_ink), frame = Frame.new((stage_width, stage_rows))
  paint(edit canvas)
  canvas.put_on(edit frame, 0)
  Screen.of(frame, 0, [unused_ink])
}

// Returns the cell that holds this pixel of the stage.
pub fn Screen.cell(self, x: Int, y: Int) -> Cell { @rows[@stage_top + y / 2][x] }

// Returns the hue of a pixel of the stage, or none if nothing solid is drawn there.
pub fn Screen.pixel(self, x: Int, y: Int) -> Hue? {
  cell = @cell(x, y)
  match (cell.glyph, y % 2) {
    ('█', _) | ('▀', 0) | ('▄', 1) => hue(cell.style.color)
    ('▀', _) if not @backdrop.has(cell.style.background) => hue(cell.style.background)
    else => none
  }
}

// Returns the exact color of a pixel, or none if its cell holds text or a thread.
pub fn Screen.color(self, x: Int, y: Int) -> Color? {
  cell = @cell(x, y)
  match (cell.glyph, y % 2) {
    ('█', _) | ('▀', 0) | ('▄', 1) => cell.style.color
    ('▀' | '▄' | ' ', _) => cell.style.background
    else => none
  }
}

// Returns the cells of the boards, which are just below the stage.
pub fn Screen.boards(self) -> List<Cell> { @rows[@stage_top + stage_rows] }

pub fn Screen.has_thread(self, x: Int, y: Int) -> Bool { @cell(x, y).glyph is '⠁'..='⣿' }

// Returns the color behind each cell in the stage's first columns.
pub fn Screen.backgrounds(self, columns: Size) -> List<Color> {
  on_stage = @rows[@stage_top..@stage_top + stage_rows]
  on_stage.flat_map(row => row[..columns].map(cell => cell.style.background))
}

// Returns the place of every solid pixel.
pub fn Screen.solid(self) -> List<(Int, Int)> {
  places = List.filled_by(stage_width * stage_rows * 2, at => (at % stage_width, at / stage_width))
  places.filter(((x, y)) => @pixel(x, y) is not none)
}
