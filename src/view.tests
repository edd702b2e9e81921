// A Session runs the view with no terminal.
import ./acts { Act }
import ./autopilot {
  cue_on_mark, dance_until, drift, drift_to_dance, fumble_to_verdict, play_to_dance, play_well,
}
import ./captions { gold, rust, white }
import ./game { run_without }
import ./geometry { Point, nearest, point }
import ./screen { Cell, Hue, Screen, basic_name, hue, in_16_colors, painted }
import ./cues
import ./dance
import ./picture { stage_rows }
import ./skeleton { Bone }

pub const left_arrow = "\x1b[D"
pub const right_arrow = "\x1b[C"
const letters_of_play = "wasdhjklprWASDHJKLPR"
const other_keys_of_play = [" ", "\r", left_arrow, right_arrow, "\x1b[A", "\x1b[B"]

pub const intermission = "Intermission. The audience will wait."
pub const question = "Press q again to quit."

// A player's seat: a game, and a Session that runs the view on it with no terminal.
pub data Seat { session: ui.Session, game: Game }

pub fn Seat.at(game: Game, size: (Int, Int) = (80, 24)) -> Seat {
  Seat { session: ui.Session.new(size), game }
}

// Returns a seat at a new game, whose first playbill has been drawn.
pub fn Seat.new(size: (Int, Int) = (80, 24)) -> Seat {
  var seat = Seat.at(Game.new(1), size)
  _ = seat.screen()
  seat
}

// Returns a seat at the start of a run that has no scenery, and has cost it these bones.
pub fn seat_without(lost: [Bone], act: Act = :churchyard) -> Seat {
  Seat.at(run_without(lost, act))
}

// Returns a seat at the count-in of this act's dance, with a whole skeleton.
pub fn seat_at_dance(act: Act = :churchyard) -> Seat {
  var seat = Seat()
  while seat.game.act != act {
    play_well(edit seat.game)
    seat.game.proceed()
  }

  play_to_dance(edit seat.game)
  seat
}

pub type Part = playbill | run | pause | count_in | dance | verdict

pub fn game_at(part: Part) -> Game {
  var game = Game.new(1)
  match part {
    :playbill => {}
    :run => game.proceed()
    :pause => {
      game.proceed()
      game.pause()
    }
    :count_in => play_to_dance(edit game)
    :dance => {
      play_to_dance(edit game)
      for _ in 0..dance.count_in_ticks + 8 { game.tick() }
    }
    :verdict => play_well(edit game)
  }

  game
}

// ---- Playing

pub fn Seat.press(edit self, keys: Str) -> Text {
  @session.send_keys(keys)
  @screen()
}

// Lets the view's timer tick the game, and draws every frame.
pub fn Seat.tick_by_timer(edit self, ticks: Int) -> Text {
  for _ in 0..ticks {
    @session.advance(1s / ticks_per_second)
    _ = @screen()
  }

  @screen()
}

// Ticks the game without the timer or any frames, which is much quicker.
pub fn Seat.tick_directly(edit self, ticks: Int) {
  for _ in 0..ticks { @game.tick() }
}

// Waits until the next cue is at tick 8 of its beat, and presses its arrow.
pub fn Seat.hit_next_cue(edit self) -> Text {
  @game.tick()
  while cue_on_mark(@game) is none { @game.tick() }
  (_, cue) = @lit_cue() else panic("a cue on the mark is in the light")
  @press(keys_under(cue.glyph)[0])
}

// Hits this many cues, from the first, and skips the rest of the dance.
fn Seat.dance_and_skip(edit self, hits: Int) -> Text {
  for _ in 0..hits { _ = @hit_next_cue() }
  @press("\r")
}

// Plays from the playbill to the verdict without steering, which leaves a bare skull. Returns the
// lines of the card.
pub fn Seat.flop(edit self) -> List<Text> {
  drift_to_dance(edit @game)
  while @game.phase is not :verdict(_) { @game.tick() }
  expect @screen().contains("Dance 2  ") and @screen().contains("╰")
  card_text(@screen())
}

pub fn keys_of_play() -> List<Text> {
  letters_of_play.chars.map(letter => "{letter}") + other_keys_of_play.map(key => "{key}")
}

pub table keys_under(glyph: Char) -> List<Text> {
  '←'  => [left_arrow, "a", "h", "A", "H"]
  '→'  => [right_arrow, "d", "l", "D", "L"]
  '↑'  => ["\x1b[A", "w", "k", "W", "K"]
  '↓'  => ["\x1b[B", "s", "j", "S", "J"]
  else => []
}

// ---- Reading the screen

pub fn Seat.frame(edit self) -> Frame {
  @session.render((edit provider) => with ui.View = edit provider { show(edit @game) })
}

// Returns what the view draws of this game, without the cost of a Session.
pub fn frame_of(game: Game) -> Frame { theater(game) }

pub fn Seat.screen(edit self) -> Text { @frame().text() }

pub fn Seat.hue_at(edit self, at: Point) -> Hue? {
  Screen.of(@frame(), stage_top, backdrop: [233, 234, 235]).pixel(nearest(at.x), nearest(at.y))
}

// Returns the style of the first run of text that holds these words.
pub fn Seat.style_of(edit self, words: Str) -> tui.Style {
  runs = @frame().runs().flat_map(row => copy row)
  runs.first_where(run => run.text.contains(words))?.style else panic("{words} isn't shown")
}

pub fn Seat.header_is(edit self, figures: Str, ink: picture.Ink) -> Bool {
  @screen().lines()[0].contains(figures) and @style_of("Target").color == :numbered(ink)
}

pub fn stage_cells(frame: Frame) -> List<List<tui.Run>> {
  copy frame.runs()[stage_top..stage_top + stage_rows]
}

// Returns the lines between the sides of the card.
pub fn card_text(screen: Str) -> List<Text> {
  rows = screen.lines()[stage_top..stage_top + stage_rows]
  rows.filter_map(row => row.split_text("│").get(1).map(line => "{line.trim()}"))
}

// Returns what the tally has after each move's name, and after "Coins".
pub fn tally_figures(screen: Str) -> List<Text> {
  card_text(screen)[1..12].map(row => "{row[min(row.size, 12)..].trim()}")
}

pub fn boards(screen: Str) -> Text { screen.lines()[stage_top + stage_rows] }

pub fn Seat.board_cells(edit self) -> List<Cell> { Screen.of(@frame(), stage_top, []).boards() }

// Returns the column and the cell of the cue that's in the light.
pub fn Seat.lit_cue(edit self) -> (Int, Cell)? {
  cells = @board_cells()
  column = try cells.find_where(cell => is_in_light(cell) and cell.glyph != '░')
  (column, cells[column])
}

pub fn is_in_light(cell: Cell) -> Bool { cell.style.background == :numbered(229) }

pub fn is_arrow(cell: Cell) -> Bool { cell.glyph is '←' | '→' | '↑' | '↓' }

// ---- Checking the game

pub fn Seat.skull(self) -> Point { @game.stage.puppet.body(:skull).at }

pub fn is_alike(one: Game, other: Game) -> Bool {
  (one.act, one.phase, one.stage) == (other.act, other.phase, other.stage)
    and (one.is_paused, one.is_asking_to_quit) == (other.is_paused, other.is_asking_to_quit)
}

// Checks that this act's playbill is up, with nothing left of an earlier try.
fn Seat.expect_new_try(edit self, act: Act, takings: Int) {
  screen = @screen()
  expect screen.contains("Act {Int(act) + 1}/5 {act.title}") and screen.contains("············")
  expect @header_is("Dance 100  Target {act.target}  Takings {takings}", white)
  expect screen.contains("Takings {takings}\n") and screen.contains("press Enter to begin.")
  expect boards(screen).chars.all(glyph => glyph is ' ' | '│')
  expect not @board_cells().any(is_in_light) and not @game.is_paused

  expect Bone.all.all(bone => @game.stage.state(bone) is :attached)
  expect @skull() == point(24.0, 20.0) and @game.stage.puppet.grip is :drawn_in
  expect @game.stage == Stage { ..act.stage(1), scenery: @game.stage.scenery }
}

test "the last card adds up the takings" {
  var seat = Seat()
  for _ in 0..4 {
    play_well(edit seat.game)
    expect seat.screen().contains("A standing ovation!") and seat.screen().contains("Next: The")
    _ = seat.press("\r")
  }

  play_well(edit seat.game)
  expect seat.screen().contains("The End. Takings: 500 coins")
  expect seat.screen().contains("Target 60  Takings 500")
}

test "r gives up a run that has lost the ribcage, and the new scenery waits for Enter" {
  var seat = Seat()
  first = seat.game.stage.scenery
  _ = seat.press(" \r")
  while seat.game.stage.state(:ribs) is not :snagged { seat.game.tick() }
  expect seat.header_is("Dance 2  ", rust) and boards(seat.screen()).contains("ribcage")

  _ = seat.press("r")
  seat.expect_new_try(:churchyard, takings: 0)
  second = seat.game.stage.scenery
  expect second != first and second.flats.map(flat => flat.x) == first.flats.map(flat => flat.x)
  _ = seat.tick_by_timer(10)
  expect seat.game.stage.scenery == second
  _ = seat.press("\r")
  _ = seat.tick_by_timer(1)
  expect seat.game.stage.scenery.flats[0].x < second.flats[0].x
}

test "R in the second act keeps the first act's pay and tips" {
  var seat = seat_at_dance()
  dance_until(edit seat.game, 20)
  _ = seat.press("\r\r ")
  seat.tick_directly(10 * ticks_per_second)
  expect seat.game.phase is :rolling and seat.game.stage.puppet.grip is :wide

  _ = seat.press("R")
  seat.expect_new_try(:crypt, takings: 152)
  play_to_dance(edit seat.game)
  expect seat.press("\r").contains("Takings 252\n")
}

test "r gives up a dance, with its tips and its stumble" {
  var seat = seat_at_dance()
  for _ in 0..4 { _ = seat.hit_next_cue() }
  expect seat.header_is("Dance 104  ", white)
  seat.tick_directly(cues.ticks_per_beat)
  _ = seat.press("w")
  seat.tick_directly(3)
  expect seat.game.phase is :dancing(routine) and routine.current() == :sway
  expect seat.game.stage.puppet.stumble_ticks > 0

  _ = seat.press("r")
  seat.expect_new_try(:churchyard, takings: 0)
  play_to_dance(edit seat.game)
  while seat.game.phase is :dancing(_) {
    expect seat.game.stage.puppet.stumble_ticks == 0
    seat.game.tick()
  }

  expect seat.screen().contains("│ Coins                      100 │")
}

test "r ends a pause in a run or a count-in, so that Space and Enter work at once" {
  var seat = Seat()
  if each(false, true) { play_to_dance(edit seat.game) } else { _ = seat.press("\r") }
  expect boards(seat.press("p")).contains(intermission)
  _ = seat.press("r")
  seat.expect_new_try(:churchyard, takings: 0)
  expect seat.press(" ").contains("Space draw in")
  _ = seat.press("\r")
  _ = seat.tick_by_timer(3)
  expect seat.game.phase is :rolling and seat.game.stage.ticks == 3
}

test "after r, a crash no longer keeps Space from working" {
  var seat = Seat()
  _ = seat.press("\r")
  while seat.game.stage.news is none { seat.game.tick() }
  expect boards(seat.tick_by_timer(5)).contains("Crash!")
  _ = seat.press("r")
  seat.expect_new_try(:churchyard, takings: 0)
  _ = seat.press(" ")
  expect Bone.all[1..].all(bone => seat.game.stage.state(bone) is :dangling)
}

test "after a flop in an act that hasn't been passed, r does just what Enter does" {
  var seat = Seat()
  _ = seat.flop()
  expect seat.screen().contains("Boo! The house wanted 25.")

  var other = Seat.at(seat.game)
  expect seat.press("r") == other.press("\r") and seat.game.stage == other.game.stage
  seat.expect_new_try(:churchyard, takings: 0)
}

test "on a playbill, r puts the puppet back on its mark, however often it's pressed" {
  var seat = seat_at_dance(:crypt)
  _ = seat.press("\r\r" + right_arrow.repeat(8))
  seat.tick_directly(ticks_per_second)
  expect seat.press(" ").contains("Takings 200\n") and seat.skull().x > 55.0
  for _ in 0..20 {
    _ = seat.press("r")
    seat.expect_new_try(:library, takings: 200)
  }
}

test "r after a cheer keeps the act's coins, and the act is paid once, for its best try" {
  (hits, takings) = each((0, 101), (2, 101), (4, 104))
  var seat = seat_at_dance()
  first = seat.dance_and_skip(hits: 2)
  expect first.contains("Takings 101\n") and not first.contains("best try")
  _ = seat.press(each("r", "rr", "r\rr"))
  seat.expect_new_try(:churchyard, takings: 101)

  play_to_dance(edit seat.game)
  second = seat.dance_and_skip(hits)
  expect second.contains("Takings {takings}\n") and second.contains("Only your best try is paid.")
  var again = Seat.at(seat.game)
  expect again.press("r").contains("Passed. Your best is {takings}.")
  _ = seat.press("\r")
  seat.expect_new_try(:crypt, takings)

  play_to_dance(edit seat.game)
  next = seat.press("\r")
  expect next.contains("Takings {takings + 100}\n") and not next.contains("best try")
}

test "a flop in an act that has been paid costs nothing, and r gives another try" {
  var seat = seat_at_dance()
  _ = seat.press("\rr")
  _ = seat.flop()
  expect seat.screen().contains("Boo!") and seat.screen().contains("Takings 100\n")
  expect seat.press("r").contains("Passed. Your best is 100.")
  seat.expect_new_try(:churchyard, takings: 100)
}

test "r at the end of the show plays the last act again, and a new show still starts from nothing" {
  var seat = seat_at_dance(:belfry)
  expect seat.press("\r").contains("The End. Takings: 500 coins")
  _ = seat.press("r")
  seat.expect_new_try(:belfry, takings: 500)

  play_to_dance(edit seat.game)
  expect card_text(seat.dance_and_skip(hits: 2)).last_items(4) == [
    "Only your best try is paid.",
    "A standing ovation!",
    "The End. Takings: 501 coins",
    "Enter starts a new show.",
  ]

  seat.tick_directly(2 * ticks_per_second)
  _ = seat.press("\r")
  seat.expect_new_try(:churchyard, takings: 0)
}

// Returns a seat at the count-in of the last dance, after four acts in which every cue was hit.
fn seat_with_608() -> Seat {
  var seat = Seat()
  play_to_dance(edit seat.game)
  while seat.game.act is not :belfry {
    dance_until(edit seat.game, 20)
    seat.game.proceed()
    play_to_dance(edit seat.game)
  }

  expect seat.screen().contains("Takings 608\n")
  seat
}

test "two quick Enters in the last dance leave the final score up" {
  var seat = seat_with_608()
  _ = seat.press("\r")
  _ = seat.tick_by_timer(5)
  expect seat.press("\r").contains("The End. Takings: 708 coins")
  expect seat.tick_by_timer(3 * ticks_per_second).contains("The End. Takings: 708 coins")
  expect seat.press("\r").contains("Earn 25 coins to go on.")
  seat.expect_new_try(:churchyard, takings: 0)
}

test "an act stays passed after r and a flop, and the next one still has to be earned" {
  var seat = seat_at_dance()
  playbill = seat.press("\rr")
  expect playbill.contains("Passed. Your best is 100.") and not playbill.contains("Earn")
  expect seat.flop().last_items(3)
    == ["Boo! The house wanted 25.", "These coins aren't kept.", "Next: The Crypt"]

  expect seat.press("\r").contains("Earn 35 coins to go on.")
  seat.expect_new_try(:crypt, takings: 100)
  expect seat.flop().last() == "Enter plays the act again."
  expect seat.press("\r").contains("Earn 35 coins to go on.")
  seat.expect_new_try(:crypt, takings: 100)
}

test "a flop in the last act still ends the show if that act has been passed" {
  var seat = seat_with_608()
  expect seat.press("\r").contains("The End. Takings: 708 coins")
  seat.tick_directly(3 * ticks_per_second)
  expect seat.press("r").contains("Passed. Your best is 100.")
  card = seat.flop()
  expect card.last_items(4) == [
    "Boo! The house wanted 60.",
    "These coins aren't kept.",
    "The End. Takings: 708 coins",
    "Enter starts a new show.",
  ]

  seat.tick_directly(2 * ticks_per_second - 1)
  expect card_text(seat.press("\r")) == card
  seat.tick_directly(1)
  expect seat.press("\r").contains("Earn 25 coins to go on.")
  seat.expect_new_try(:churchyard, takings: 0)
}
