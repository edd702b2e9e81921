// What the tests in play/ share: a seat to play from, and ways to read the screen from it.
import ./acts { Act }
import ./autopilot { cue_on_mark, drift_to_dance, play_to_dance, play_well }
import ./dance { count_in_ticks }
import ./game { run_without }
import ./geometry { Point, nearest, point }
import ./palette { white }
import ./picture { Ink, stage_rows }
import ./screen { Cell, Hue, Screen }
import ./skeleton { Bone }

pub const left_arrow = "\x1b[D"
pub const right_arrow = "\x1b[C"
const letters_of_play = "wasdhjklprWASDHJKLPR"
const other_keys_of_play = [" ", "\r", left_arrow, right_arrow, "\x1b[A", "\x1b[B"]

pub const intermission = "Intermission. The audience will wait."
pub const question = "Press q again to quit."

// A player's seat: a game, and a Session that runs the view on it with no terminal.
pub data Seat { session: ui.Session, game: Game }

pub fn Seat.at(game: Game, size: (Int, Int) = (80, 24)) -> Seat {
  Seat { session: ui.Session.new(size), game }
}

// Returns a seat at a new game, whose first playbill has been drawn.
pub fn Seat.new(size: (Int, Int) = (80, 24)) -> Seat {
  var seat = Seat.at(Game.new(1), size)
  _ = seat.screen()
  seat
}

// Returns a seat at the start of a run that has no scenery, and has cost it these bones.
pub fn seat_without(lost: [Bone], act: Act = :churchyard) -> Seat {
  Seat.at(run_without(lost, act))
}

// Returns a seat at the count-in of this act's dance, with a whole skeleton.
pub fn seat_at_dance(act: Act = :churchyard) -> Seat {
  var seat = Seat()
  while seat.game.act != act {
    play_well(edit seat.game)
    seat.game.proceed()
  }

  play_to_dance(edit seat.game)
  seat
}

pub type Part = playbill | run | pause | count_in | dance | verdict

pub fn game_at(part: Part) -> Game {
  var game = Game.new(1)
  match part {
    :playbill => {}
    :run => game.proceed()
    :pause => {
      game.proceed()
      game.pause()
    }
    :count_in => play_to_dance(edit game)
    :dance => {
      play_to_dance(edit game)
      for _ in 0..count_in_ticks + 8 { game.tick() }
    }
    :verdict => play_well(edit game)
  }

  game
}

// ---- Playing

pub fn Seat.press(edit self, keys: Str) -> Text {
  @session.send_keys(keys)
  @screen()
}

// Lets the view's timer tick the game, and draws every frame.
pub fn Seat.tick_by_timer(edit self, ticks: Int) -> Text {
  for _ in 0..ticks {
    @session.advance(1s / ticks_per_second)
    _ = @screen()
  }

  @screen()
}

// Ticks the game without the timer or any frames, which is much quicker.
pub fn Seat.tick_directly(edit self, ticks: Int) {
  for _ in 0..ticks { @game.tick() }
}

// Waits until the next cue is at tick 8 of its beat, and presses its arrow.
pub fn Seat.hit_next_cue(edit self) -> Text {
  @game.tick()
  while cue_on_mark(@game) is none { @game.tick() }
  (_, cue) = @lit_cue() else panic("a cue on the mark is in the light")
  @press(keys_under(cue.glyph)[0])
}

// Hits this many cues, from the first, and skips the rest of the dance.
pub fn Seat.dance_and_skip(edit self, hits: Int) -> Text {
  for _ in 0..hits { _ = @hit_next_cue() }
  @press("\r")
}

// Plays from the playbill to the verdict without steering, which leaves a bare skull. Returns the
// lines of the card.
pub fn Seat.flop(edit self) -> List<Text> {
  drift_to_dance(edit @game)
  while @game.phase is not :verdict(_) { @game.tick() }
  expect @screen().contains("Dance 2  ") and @screen().contains("╰")
  card_text(@screen())
}

pub fn keys_of_play() -> List<Text> {
  letters_of_play.chars.map(letter => "{letter}") + other_keys_of_play.map(key => "{key}")
}

pub table keys_under(glyph: Char) -> List<Text> {
  '←'  => [left_arrow, "a", "h", "A", "H"]
  '→'  => [right_arrow, "d", "l", "D", "L"]
  '↑'  => ["\x1b[A", "w", "k", "W", "K"]
  '↓'  => ["\x1b[B", "s", "j", "S", "J"]
  else => []
}

// ---- Reading the screen

pub fn Seat.frame(edit self) -> Frame {
  @session.render((edit provider) => with ui.View = edit provider { render(edit @game) })
}

// Returns what the view draws of this game, without the cost of a Session.
pub fn frame_of(game: Game) -> Frame { theater(game) }

pub fn Seat.screen(edit self) -> Text { @frame().text() }

pub fn Seat.hue_at(edit self, at: Point) -> Hue? {
  Screen.of(@frame(), stage_top, backdrop: [233, 234, 235]).pixel(nearest(at.x), nearest(at.y))
}

// Returns the style of the first run of text that holds these words.
pub fn Seat.style_of(edit self, words: Str) -> tui.Style {
  runs = @frame().runs().flat_map(row => copy row)
  runs.first_where(run => run.text.contains(words))?.style else panic("{words} isn't shown")
}

pub fn Seat.header_is(edit self, figures: Str, ink: Ink) -> Bool {
  @screen().lines()[0].contains(figures) and @style_of("Target").color == :numbered(ink)
}

pub fn stage_cells(frame: Frame) -> List<List<tui.Run>> {
  copy frame.runs()[stage_top..stage_top + stage_rows]
}

// Returns the lines between the sides of the card.
pub fn card_text(screen: Str) -> List<Text> {
  rows = screen.lines()[stage_top..stage_top + stage_rows]
  rows.filter_map(row => row.split_text("│").get(1).map(line => "{line.trim()}"))
}

// Returns what the tally has after each move's name, and after "Coins".
pub fn tally_figures(screen: Str) -> List<Text> {
  card_text(screen)[1..12].map(row => "{row[min(row.size, 12)..].trim()}")
}

pub fn boards(screen: Str) -> Text { screen.lines()[stage_top + stage_rows] }

pub fn Seat.board_cells(edit self) -> List<Cell> { Screen.of(@frame(), stage_top, []).boards() }

// Returns the column and the cell of the cue that's in the light.
pub fn Seat.lit_cue(edit self) -> (Int, Cell)? {
  cells = @board_cells()
  column = try cells.find_where(cell => is_in_light(cell) and cell.glyph != '░')
  (column, cells[column])
}

pub fn is_in_light(cell: Cell) -> Bool { cell.style.background == :numbered(229) }

pub fn is_arrow(cell: Cell) -> Bool { cell.glyph is '←' | '→' | '↑' | '↓' }

// ---- Checking the game

pub fn Seat.skull(self) -> Point { @game.stage.puppet.body(:skull).at }

pub fn is_alike(one: Game, other: Game) -> Bool {
  (one.act, one.phase, one.stage) == (other.act, other.phase, other.stage)
    and (one.is_paused, one.is_asking_to_quit) == (other.is_paused, other.is_asking_to_quit)
}

// Checks that this act's playbill is up, with nothing left of an earlier try.
pub fn Seat.expect_new_try(edit self, act: Act, takings: Int) {
  screen = @screen()
  expect screen.contains("Act {Int(act) + 1}/5 {act.title}") and screen.contains("············")
  expect @header_is("Dance 100  Target {act.target}  Takings {takings}", white)
  expect screen.contains("Takings {takings}\n") and screen.contains("press Enter to begin.")
  expect boards(screen).chars.all(glyph => glyph is ' ' | '│')
  expect not @board_cells().any(is_in_light) and not @game.is_paused

  expect Bone.all.all(bone => @game.stage.state(bone) is :attached)
  expect @skull() == point(24.0, 20.0) and @game.stage.puppet.grip is :drawn_in
  expect @game.stage == Stage { ..act.stage(1), scenery: @game.stage.scenery }
}
