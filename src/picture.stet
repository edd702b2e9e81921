// A picture of the stage, in three layers: a backdrop of whole cells, thin threads that are drawn
// in braille dots, and pixels that are drawn in half blocks.
import extra/tui { Frame, Style }
import ./geometry { Point, nearest, point, stage_height, stage_width }

// One of the terminal's 256 colors.
pub type Ink = u8

pub const stage_rows = stage_height / 2

// Braille's bit for each dot of a cell, by row and then column.
const braille_bits: [[u8; 2]; 4] = [[0x01, 0x08], [0x02, 0x10], [0x04, 0x20], [0x40, 0x80]]
const blank_braille = 0x2800

type Cell { backdrop: Ink, dots: u8 = 0, dot_ink: Ink = 0, upper: Ink? = none, lower: Ink? = none }

// Whatever is drawn outside the stage is left out.
pub type Picture { cells: List<Cell> }

pub fn Picture.new(backdrop_at: fn(Int, Int) -> Ink) -> Picture {
  cells = List.filled_by(stage_width * stage_rows, at => {
    Cell { backdrop: backdrop_at(at % stage_width, at / stage_width) }
  })

  Picture { cells }
}

fn cell_index(column: Int, row: Int) -> Int? {
  if 0 <= column < stage_width and 0 <= row < stage_rows {
    row * stage_width + column
  } else {
    none
  }
}

pub fn Picture.pixel(edit self, x: Int, y: Int, ink: Ink) {
  at = cell_index(x, y.floor_div(2)) else return
  if y % 2 == 0 { @cells[at].upper = ink } else { @cells[at].lower = ink }
}

pub fn Picture.plot(edit self, at: Point, ink: Ink) { @pixel(nearest(at.x), nearest(at.y), ink) }

// Draws a sprite around its middle pixel. A # is in `ink`, an o is in `accent`, and a dot is clear.
pub fn Picture.stamp(edit self, center: Point, sprite: [Str], ink: Ink, accent: Ink) {
  for row, line in sprite {
    for column, mark in line.bytes {
      if mark == '.' { continue }
      x = nearest(center.x) + column - line.size / 2
      y = nearest(center.y) + row - sprite.size / 2
      @pixel(x, y, if mark == 'o' { accent } else { ink })
    }
  }
}

pub fn Picture.dot(edit self, at: Point, ink: Ink) {
  x = nearest(at.x * 2.0)
  y = nearest(at.y * 2.0)
  index = cell_index(x.floor_div(2), y.floor_div(4)) else return
  @cells[index].dots |= braille_bits[y.floor_mod(4)][x.floor_mod(2)]
  @cells[index].dot_ink = ink
}

pub fn Picture.thread(edit self, from: Point, to: Point, ink: Ink) {
  span = to.minus(from)
  steps = max(nearest(2.0 * max(span.x.abs(), span.y.abs())), 1)
  for step in 0..=steps { @dot(from.plus(span.times(F64(step) / F64(steps))), ink) }
}

// The shapes come from the characters alone, so they can still be seen when colors are off.
fn Cell.look(self) -> (Char, Ink, Ink) {
  match (@upper, @lower) {
    (some(upper), some(lower)) if upper == lower => ('█', upper, upper)
    (some(upper), some(lower)) => ('▀', upper, lower)
    (some(upper), none) => ('▀', upper, @backdrop)
    (none, some(lower)) => ('▄', lower, @backdrop)
    (none, none) if @dots == 0 => (' ', @backdrop, @backdrop)
    (none, none) => {
      braille = Char.of(blank_braille + u32(@dots)) else panic("braille has all 256 patterns")
      (braille, @dot_ink, @backdrop)
    }
  }
}

fn Cell.put_on(self, edit frame: Frame, column: Int, row: Int) {
  (glyph, ink, behind) = @look()
  frame.put(column, row, "{glyph}", Style { color: :numbered(ink), background: :numbered(behind) })
}

pub fn Picture.put_on(self, edit frame: Frame, top: Int) {
  for at, cell in @cells {
    cell.put_on(edit frame, at % stage_width, top + at / stage_width)
  }
}

// Puts just the cells that hold a pixel on a frame whose corner is at this cell of the stage.
pub fn Picture.put_pixels_on(self, edit frame: Frame, left: Int, top: Int) {
  for at, cell in @cells {
    if cell.upper is none and cell.lower is none { continue }
    cell.put_on(edit frame, at % stage_width - left, at / stage_width - top)
  }
}

fn first_row(picture: Picture) -> Text {
  var frame = Frame.new((stage_width, stage_rows))
  picture.put_on(edit frame, 0)
  frame.text().lines()[0]
}

test "two pixels share a cell, and hide a thread behind them" {
  var picture = Picture.new((_, _) => 0)
  picture.thread(point(0.0, 0.0), point(4.5, 0.0), 1)
  picture.stamp(point(1.0, 1.0), ["#.#", ".##"], 2, 3)
  expect first_row(picture) == "▀▄█⠉⠉"
}

test "what's off the stage doesn't wrap around" {
  var picture = Picture.new((_, _) => 0)
  for (x, y) in [(-1, 2), (stage_width, -1), (0, -1), (0, stage_height)] { picture.pixel(x, y, 1) }
  expect first_row(picture).is_blank()
}
