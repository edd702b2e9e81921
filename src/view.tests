// A Session runs the view with no terminal.
import random
import ./acts { Act }
import ./autopilot {
  cue_on_mark, dance_until, drift, drift_to_dance, fumble_to_verdict, play_to_dance, play_well,
}
import ./captions { gold, rust, white }
import ./game { run_without }
import ./geometry { Point, nearest, point }
import ./screen { Cell, Hue, Screen, basic_name, hue, in_16_colors, painted }
import ./cues
import ./dance
import ./moves
import ./picture { stage_rows }
import ./skeleton { Bone }

pub const left_arrow = "\x1b[D"
pub const right_arrow = "\x1b[C"
const letters_of_play = "wasdhjklprWASDHJKLPR"
const other_keys_of_play = [" ", "\r", left_arrow, right_arrow, "\x1b[A", "\x1b[B"]

pub const intermission = "Intermission. The audience will wait."
pub const question = "Press q again to quit."

// A player's seat: a game, and a Session that runs the view on it with no terminal.
pub data Seat { session: ui.Session, game: Game }

pub fn Seat.at(game: Game, size: (Int, Int) = (80, 24)) -> Seat {
  Seat { session: ui.Session.new(size), game }
}

// Returns a seat at a new game, whose first playbill has been drawn.
pub fn Seat.new(size: (Int, Int) = (80, 24)) -> Seat {
  var seat = Seat.at(Game.new(1), size)
  _ = seat.screen()
  seat
}

// Returns a seat at the start of a run that has no scenery, and has cost it these bones.
fn seat_without(lost: [Bone], act: Act = :churchyard) -> Seat { Seat.at(run_without(lost, act)) }

// Returns a seat at the count-in of this act's dance, with a whole skeleton.
pub fn seat_at_dance(act: Act = :churchyard) -> Seat {
  var seat = Seat()
  while seat.game.act != act {
    play_well(edit seat.game)
    seat.game.proceed()
  }

  play_to_dance(edit seat.game)
  seat
}

pub type Part = playbill | run | pause | count_in | dance | verdict

pub fn game_at(part: Part) -> Game {
  var game = Game.new(1)
  match part {
    :playbill => {}
    :run => game.proceed()
    :pause => {
      game.proceed()
      game.pause()
    }
    :count_in => play_to_dance(edit game)
    :dance => {
      play_to_dance(edit game)
      for _ in 0..dance.count_in_ticks + 8 { game.tick() }
    }
    :verdict => play_well(edit game)
  }

  game
}

// ---- Playing

pub fn Seat.press(edit self, keys: Str) -> Text {
  @session.send_keys(keys)
  @screen()
}

// Lets the view's timer tick the game, and draws every frame.
pub fn Seat.tick_by_timer(edit self, ticks: Int) -> Text {
  for _ in 0..ticks {
    @session.advance(1s / ticks_per_second)
    _ = @screen()
  }

  @screen()
}

// Ticks the game without the timer or any frames, which is much quicker.
pub fn Seat.tick_directly(edit self, ticks: Int) {
  for _ in 0..ticks { @game.tick() }
}

// Waits until the next cue is at tick 8 of its beat, and presses its arrow.
fn Seat.hit_next_cue(edit self) -> Text {
  @game.tick()
  while cue_on_mark(@game) is none { @game.tick() }
  (_, cue) = @lit_cue() else panic("a cue on the mark is in the light")
  @press(keys_under(cue.glyph)[0])
}

// Hits this many cues, from the first, and skips the rest of the dance.
fn Seat.dance_and_skip(edit self, hits: Int) -> Text {
  for _ in 0..hits { _ = @hit_next_cue() }
  @press("\r")
}

// Plays from the playbill to the verdict without steering, which leaves a bare skull. Returns the
// lines of the card.
pub fn Seat.flop(edit self) -> List<Text> {
  drift_to_dance(edit @game)
  while @game.phase is not :verdict(_) { @game.tick() }
  expect @screen().contains("Dance 2  ") and @screen().contains("╰")
  card_text(@screen())
}

pub fn keys_of_play() -> List<Text> {
  letters_of_play.chars.map(letter => "{letter}") + other_keys_of_play.map(key => "{key}")
}

table keys_under(glyph: Char) -> List<Text> {
  '←'  => [left_arrow, "a", "h", "A", "H"]
  '→'  => [right_arrow, "d", "l", "D", "L"]
  '↑'  => ["\x1b[A", "w", "k", "W", "K"]
  '↓'  => ["\x1b[B", "s", "j", "S", "J"]
  else => []
}

// ---- Reading the screen

pub fn Seat.frame(edit self) -> Frame {
  @session.render((edit provider) => with ui.View = edit provider { show(edit @game) })
}

// Returns what the view draws of this game, without the cost of a Session.
pub fn frame_of(game: Game) -> Frame { theater(game) }

pub fn Seat.screen(edit self) -> Text { @frame().text() }

pub fn Seat.hue_at(edit self, at: Point) -> Hue? {
  Screen.of(@frame(), stage_top, backdrop: [233, 234, 235]).pixel(nearest(at.x), nearest(at.y))
}

// Returns the style of the first run of text that holds these words.
pub fn Seat.style_of(edit self, words: Str) -> tui.Style {
  runs = @frame().runs().flat_map(row => copy row)
  runs.first_where(run => run.text.contains(words))?.style else panic("{words} isn't shown")
}

fn Seat.header_is(edit self, figures: Str, ink: picture.Ink) -> Bool {
  @screen().lines()[0].contains(figures) and @style_of("Target").color == :numbered(ink)
}

pub fn stage_cells(frame: Frame) -> List<List<tui.Run>> {
  copy frame.runs()[stage_top..stage_top + stage_rows]
}

// Returns the lines between the sides of the card.
pub fn card_text(screen: Str) -> List<Text> {
  rows = screen.lines()[stage_top..stage_top + stage_rows]
  rows.filter_map(row => row.split_text("│").get(1).map(line => "{line.trim()}"))
}

// Returns what the tally has after each move's name, and after "Coins".
fn tally_figures(screen: Str) -> List<Text> {
  card_text(screen)[1..12].map(row => "{row[min(row.size, 12)..].trim()}")
}

pub fn boards(screen: Str) -> Text { screen.lines()[stage_top + stage_rows] }

pub fn Seat.board_cells(edit self) -> List<Cell> { Screen.of(@frame(), stage_top, []).boards() }

// Returns the column and the cell of the cue that's in the light.
pub fn Seat.lit_cue(edit self) -> (Int, Cell)? {
  cells = @board_cells()
  column = try cells.find_where(cell => is_in_light(cell) and cell.glyph != '░')
  (column, cells[column])
}

pub fn is_in_light(cell: Cell) -> Bool { cell.style.background == :numbered(229) }

pub fn is_arrow(cell: Cell) -> Bool { cell.glyph is '←' | '→' | '↑' | '↓' }

// ---- Checking the game

pub fn Seat.skull(self) -> Point { @game.stage.puppet.body(:skull).at }

pub fn is_alike(one: Game, other: Game) -> Bool {
  (one.act, one.phase, one.stage) == (other.act, other.phase, other.stage)
    and (one.is_paused, one.is_asking_to_quit) == (other.is_paused, other.is_asking_to_quit)
}

// Checks that this act's playbill is up, with nothing left of an earlier try.
fn Seat.expect_new_try(edit self, act: Act, takings: Int) {
  screen = @screen()
  expect screen.contains("Act {Int(act) + 1}/5 {act.title}") and screen.contains("············")
  expect @header_is("Dance 100  Target {act.target}  Takings {takings}", white)
  expect screen.contains("Takings {takings}\n") and screen.contains("press Enter to begin.")
  expect boards(screen).chars.all(glyph => glyph is ' ' | '│')
  expect not @board_cells().any(is_in_light) and not @game.is_paused

  expect Bone.all.all(bone => @game.stage.state(bone) is :attached)
  expect @skull() == point(24.0, 20.0) and @game.stage.puppet.grip is :drawn_in
  expect @game.stage == Stage { ..act.stage(1), scenery: @game.stage.scenery }
}

test "the header follows the run, and turns red when the dance wouldn't meet the target" {
  var seat = Seat()
  expect seat.screen().contains("············") and hue(seat.style_of("Target").color) is :white
  drift(edit seat.game)
  expect seat.screen().contains("━━━━━━━━━━━━") and hue(seat.style_of("Target").color) is :red
  expect seat.screen().contains("Dance 2  Target 25  Takings 0")
}

test "the last card adds up the takings" {
  var seat = Seat()
  for _ in 0..4 {
    play_well(edit seat.game)
    expect seat.screen().contains("A standing ovation!") and seat.screen().contains("Next: The")
    _ = seat.press("\r")
  }

  play_well(edit seat.game)
  expect seat.screen().contains("The End. Takings: 500 coins")
  expect seat.screen().contains("Target 60  Takings 500")
}

test "the light lies under the puppet's mark, and narrows from act to act" {
  (act, width) =
    each((Act.churchyard, 12), (Act.crypt, 10), (Act.library, 8), (Act.ship, 8), (Act.belfry, 6))

  var seat = seat_at_dance(act)
  expect seat.skull().distance(point(24.0, 20.0)) < 0.1
  for column, cell in seat.board_cells() {
    expect is_in_light(cell) == (24 - width / 2 <= column < 24 + width / 2)
    expect (cell.glyph == '░') == is_in_light(cell)
  }
}

test "left alone, twenty cues slide through the light in twelve seconds, and each turns to ✗" {
  var seat = seat_at_dance(), entered = 0, left = 0
  seat.tick_directly(2 * ticks_per_second)
  var before = seat.board_cells()
  for _ in 1..12 * ticks_per_second {
    seat.game.tick()
    now = seat.board_cells()
    for column in 0..stage_width - 1 {
      (cell, was) = (now[column], before[column + 1])
      if is_arrow(was) and is_in_light(was) and not is_in_light(cell) {
        expect cell.glyph == '✗' and hue(cell.style.color) is :red
        left += 1
      } else if is_arrow(was) or was.glyph == '✗' {
        expect cell.glyph == was.glyph and cell.glyph is '←' | '→' | '✗'
        if is_in_light(cell) and not is_in_light(was) { entered += 1 }
      } else {
        expect not is_arrow(cell) and cell.glyph != '✗'
      }
    }

    before = now
  }

  expect entered == 20 and left == 20
  screen = seat.tick_by_timer(1)
  expect screen.contains("│ Coins                      100 │") and screen.contains("Takings 100\n")
  expect not seat.board_cells().any(cell => is_in_light(cell) or cell.glyph == '✗')
}

test "an arrow or its letter turns the cue into a green ✓ or a red ✗ at once, which slides on" {
  var start = seat_at_dance(:crypt), seen = Set<Char>()
  expect start.screen().contains("←→↑↓ dance   p pause   Enter skip   r restart   q quit")
  start.tick_directly(dance.count_in_ticks + 8)
  while start.lit_cue() is some((column, cue)) {
    if not seen.has(cue.glyph) {
      for arrow in "←→↑↓".chars {
        (glyph, color) = if arrow == cue.glyph { ('✓', Hue.green) } else { ('✗', Hue.red) }
        for key in keys_under(arrow) {
          var seat = Seat.at(start.game)
          _ = seat.press(key)
          for slid in [0, 10] {
            seat.tick_directly(slid)
            cell = seat.board_cells()[column - slid]
            expect cell.glyph == glyph and hue(cell.style.color) == color
          }
        }
      }
    }

    _ = seen.add(cue.glyph)
    start.tick_directly(cues.ticks_per_beat)
  }

  expect seen.size == 4
}

test "a cue can be hit just while it's seen in the light" {
  var seat = seat_at_dance(each(Act.all))
  seat.tick_directly(dance.count_in_ticks - 2)
  for _ in 0..2 * dance.ticks_per_move {
    lit = seat.lit_cue().map(((_, cell)) => cell.glyph)
    for arrow in "←→↑↓".chars {
      var other = Seat.at(seat.game)
      expect other.press(keys_under(arrow)[0]).contains("✓") == (lit == arrow)
    }

    seat.game.tick()
  }
}

test "hitting every cue earns 152 an act, and 760 in all" {
  var seat = Seat()
  for number in 1..=5 {
    if number > 1 { _ = seat.press("\r") }
    expect seat.screen().contains("Dance 100  ")
    play_to_dance(edit seat.game)
    dance_until(edit seat.game, 20)
    screen = seat.screen()
    expect tally_figures(screen).join(", ")
      == "2 +1, 5 +3, 8 +4, 5 +3, 10 +5, 10 +5, 10 +5, 15 +8, 15 +8, 20 +10, 152"
    expect screen.contains("Dance 152  ") and screen.contains("Takings {152 * number}\n")
  }

  expect seat.screen().contains("The End. Takings: 760 coins")
}

test "a tip is shown and counted at the second hit, before its move has been paid" {
  var seat = seat_at_dance()
  first = seat.hit_next_cue()
  expect tally_figures(first)[0] == "2" and tally_figures(first)[10] == "0"
  expect first.contains("Dance 100  ")
  second = seat.hit_next_cue()
  expect tally_figures(second)[0] == "2 +1" and tally_figures(second)[10] == "1"
  expect second.contains("Dance 101  Target 25  Takings 0\n")
  expect tally_figures(seat.tick_by_timer(10))[10] == "3"
}

test "Enter keeps the tips that have been earned, and the other moves pay just their price" {
  (hits, figures, coins) = each(
    (0, "2, 5, 8, 5, 10, 10, 10, 15, 15, 20, 100", 100),
    (5, "2 +1, 5 +3, 8, 5, 10, 10, 10, 15, 15, 20, 104", 104),
  )

  var seat = seat_at_dance()
  for _ in 0..hits { _ = seat.hit_next_cue() }
  screen = seat.press("\r")
  expect tally_figures(screen).join(", ") == figures and screen.contains("Takings {coins}\n")
}

test "arrows earn nothing once the dance has been skipped" {
  var seat = seat_at_dance()
  _ = seat.hit_next_cue()
  seat.tick_directly(cues.ticks_per_beat)
  verdict = seat.press("\r")
  expect seat.press(each("a", "d")) == verdict and seat.game.total() == 100
}

test "a bare skull that hits both its cues is tipped, and still flops" {
  var seat = Seat()
  drift_to_dance(edit seat.game)
  for _ in 0..2 { _ = seat.hit_next_cue() }
  screen = seat.tick_by_timer(10)
  expect tally_figures(screen)[0] == "2 +1" and tally_figures(screen)[10] == "3"
  expect screen.contains("These coins aren't kept.") and screen.contains("Takings 0\n")
}

test "in a run, the header is gold just if tips could save the act, even with the strings wide" {
  cases: List<(List<Bone>, Act, Text, picture.Ink)> = [
    ([:pelvis], :crypt, "Dance 37  Target 35", white),
    ([:pelvis, :left_arm], :churchyard, "Dance 17  Target 25", gold),
    ([:pelvis, :left_arm], :crypt, "Dance 17  Target 35", rust),
    ([:left_hand, :right_shin], :ship, "Dance 50  Target 50", white),
    ([:left_hand, :right_shin], :belfry, "Dance 50  Target 60", gold),
    ([:pelvis], :belfry, "Dance 37  Target 60", rust),
    ([:ribs], :churchyard, "Dance 2  Target 25", rust),
  ]

  (lost, act, figures, ink) = each(cases)
  var seat = seat_without(lost, act)
  expect seat.header_is(figures, ink)
  _ = seat.press(" ")
  expect seat.header_is(figures, ink)
}

// Returns a seat at tick 8 of the first beat, without the pelvis and the left arm.
fn seat_worth_17() -> Seat {
  var seat = seat_without([:pelvis, :left_arm])
  while cue_on_mark(seat.game) is none {
    expect seat.header_is("Dance 17  ", gold)
    seat.game.tick()
  }

  seat
}

test "tips save an act that's eight coins short, though the Nod's is missed" {
  var seat = seat_worth_17()
  _ = seat.press("w")
  for (worth, ink) in [(17, gold), (17, gold), (20, gold), (20, gold), (25, white)] {
    _ = seat.hit_next_cue()
    expect seat.header_is("Dance {worth}  ", ink)
  }

  screen = seat.tick_by_timer(10)
  expect tally_figures(screen)[10] == "25" and screen.contains("Bravo!")
  expect seat.header_is("Dance 25  Target 25  Takings 25", white)
}

test "the header turns red at the miss that loses the act, by an arrow or by none" {
  var seat = seat_worth_17()
  dance_until(edit seat.game, 2)
  seat.tick_directly(14)
  expect seat.header_is("Dance 18  ", gold)
  if each(false, true) { _ = seat.press("w") } else { seat.game.tick() }
  expect seat.header_is("Dance 18  ", rust)

  dance_until(edit seat.game, 6)
  screen = seat.screen()
  expect tally_figures(screen)[10] == "23" and screen.contains("Boo! The house wanted 25.")
  expect seat.header_is("Dance 23  Target 25  Takings 0", rust)
  _ = seat.press("\r")
  expect seat.header_is("Dance 100  Target 25  Takings 0", white)
}

test "the header stays gold in a pause, and turns red if the tips that it counted on are skipped" {
  var seat = seat_worth_17()
  _ = seat.press("p")
  expect seat.header_is("Dance 17  ", gold)
  _ = seat.press("\r\r")
  expect seat.header_is("Dance 17  ", rust)
}

test "the header is red from the moment that the ribcage goes" {
  var seat = Seat()
  _ = seat.press(" \r")
  while seat.game.stage.state(:ribs) is not :snagged { seat.game.tick() }
  expect seat.header_is("Dance 2  ", rust)
}

test "r gives up a run that has lost the ribcage, and the new scenery waits for Enter" {
  var seat = Seat()
  first = seat.game.stage.scenery
  _ = seat.press(" \r")
  while seat.game.stage.state(:ribs) is not :snagged { seat.game.tick() }
  expect seat.header_is("Dance 2  ", rust) and boards(seat.screen()).contains("ribcage")

  _ = seat.press("r")
  seat.expect_new_try(:churchyard, takings: 0)
  second = seat.game.stage.scenery
  expect second != first and second.flats.map(flat => flat.x) == first.flats.map(flat => flat.x)
  _ = seat.tick_by_timer(10)
  expect seat.game.stage.scenery == second
  _ = seat.press("\r")
  _ = seat.tick_by_timer(1)
  expect seat.game.stage.scenery.flats[0].x < second.flats[0].x
}

test "R in the second act keeps the first act's pay and tips" {
  var seat = seat_at_dance()
  dance_until(edit seat.game, 20)
  _ = seat.press("\r\r ")
  seat.tick_directly(10 * ticks_per_second)
  expect seat.game.phase is :rolling and seat.game.stage.puppet.grip is :wide

  _ = seat.press("R")
  seat.expect_new_try(:crypt, takings: 152)
  play_to_dance(edit seat.game)
  expect seat.press("\r").contains("Takings 252\n")
}

test "r gives up a dance, with its tips and its stumble" {
  var seat = seat_at_dance()
  for _ in 0..4 { _ = seat.hit_next_cue() }
  expect seat.header_is("Dance 104  ", white)
  seat.tick_directly(cues.ticks_per_beat)
  _ = seat.press("w")
  seat.tick_directly(3)
  expect seat.game.phase is :dancing(routine) and routine.current() == :sway
  expect seat.game.stage.puppet.stumble_ticks > 0

  _ = seat.press("r")
  seat.expect_new_try(:churchyard, takings: 0)
  play_to_dance(edit seat.game)
  while seat.game.phase is :dancing(_) {
    expect seat.game.stage.puppet.stumble_ticks == 0
    seat.game.tick()
  }

  expect seat.screen().contains("│ Coins                      100 │")
}

test "r ends a pause in a run or a count-in, so that Space and Enter work at once" {
  var seat = Seat()
  if each(false, true) { play_to_dance(edit seat.game) } else { _ = seat.press("\r") }
  expect boards(seat.press("p")).contains(intermission)
  _ = seat.press("r")
  seat.expect_new_try(:churchyard, takings: 0)
  expect seat.press(" ").contains("Space draw in")
  _ = seat.press("\r")
  _ = seat.tick_by_timer(3)
  expect seat.game.phase is :rolling and seat.game.stage.ticks == 3
}

test "after r, a crash no longer keeps Space from working" {
  var seat = Seat()
  _ = seat.press("\r")
  while seat.game.stage.news is none { seat.game.tick() }
  expect boards(seat.tick_by_timer(5)).contains("Crash!")
  _ = seat.press("r")
  seat.expect_new_try(:churchyard, takings: 0)
  _ = seat.press(" ")
  expect Bone.all[1..].all(bone => seat.game.stage.state(bone) is :dangling)
}

test "after a flop in an act that hasn't been passed, r does just what Enter does" {
  var seat = Seat()
  _ = seat.flop()
  expect seat.screen().contains("Boo! The house wanted 25.")

  var other = Seat.at(seat.game)
  expect seat.press("r") == other.press("\r") and seat.game.stage == other.game.stage
  seat.expect_new_try(:churchyard, takings: 0)
}

test "on a playbill, r puts the puppet back on its mark, however often it's pressed" {
  var seat = seat_at_dance(:crypt)
  _ = seat.press("\r\r" + right_arrow.repeat(8))
  seat.tick_directly(ticks_per_second)
  expect seat.press(" ").contains("Takings 200\n") and seat.skull().x > 55.0
  for _ in 0..20 {
    _ = seat.press("r")
    seat.expect_new_try(:library, takings: 200)
  }
}

test "r after a cheer keeps the act's coins, and the act is paid once, for its best try" {
  (hits, takings) = each((0, 101), (2, 101), (4, 104))
  var seat = seat_at_dance()
  first = seat.dance_and_skip(hits: 2)
  expect first.contains("Takings 101\n") and not first.contains("best try")
  _ = seat.press(each("r", "rr", "r\rr"))
  seat.expect_new_try(:churchyard, takings: 101)

  play_to_dance(edit seat.game)
  second = seat.dance_and_skip(hits)
  expect second.contains("Takings {takings}\n") and second.contains("Only your best try is paid.")
  var again = Seat.at(seat.game)
  expect again.press("r").contains("Passed. Your best is {takings}.")
  _ = seat.press("\r")
  seat.expect_new_try(:crypt, takings)

  play_to_dance(edit seat.game)
  next = seat.press("\r")
  expect next.contains("Takings {takings + 100}\n") and not next.contains("best try")
}

test "a flop in an act that has been paid costs nothing, and r gives another try" {
  var seat = seat_at_dance()
  _ = seat.press("\rr")
  _ = seat.flop()
  expect seat.screen().contains("Boo!") and seat.screen().contains("Takings 100\n")
  expect seat.press("r").contains("Passed. Your best is 100.")
  seat.expect_new_try(:churchyard, takings: 100)
}

test "r at the end of the show plays the last act again, and a new show still starts from nothing" {
  var seat = seat_at_dance(:belfry)
  expect seat.press("\r").contains("The End. Takings: 500 coins")
  _ = seat.press("r")
  seat.expect_new_try(:belfry, takings: 500)

  play_to_dance(edit seat.game)
  expect card_text(seat.dance_and_skip(hits: 2)).last_items(4) == [
    "Only your best try is paid.",
    "A standing ovation!",
    "The End. Takings: 501 coins",
    "Enter starts a new show.",
  ]

  seat.tick_directly(2 * ticks_per_second)
  _ = seat.press("\r")
  seat.expect_new_try(:churchyard, takings: 0)
}

// Returns a seat at the count-in of the last dance, after four acts in which every cue was hit.
fn seat_with_608() -> Seat {
  var seat = Seat()
  play_to_dance(edit seat.game)
  while seat.game.act is not :belfry {
    dance_until(edit seat.game, 20)
    seat.game.proceed()
    play_to_dance(edit seat.game)
  }

  expect seat.screen().contains("Takings 608\n")
  seat
}

test "two quick Enters in the last dance leave the final score up" {
  var seat = seat_with_608()
  _ = seat.press("\r")
  _ = seat.tick_by_timer(5)
  expect seat.press("\r").contains("The End. Takings: 708 coins")
  expect seat.tick_by_timer(3 * ticks_per_second).contains("The End. Takings: 708 coins")
  expect seat.press("\r").contains("Earn 25 coins to go on.")
  seat.expect_new_try(:churchyard, takings: 0)
}

test "an act stays passed after r and a flop, and the next one still has to be earned" {
  var seat = seat_at_dance()
  playbill = seat.press("\rr")
  expect playbill.contains("Passed. Your best is 100.") and not playbill.contains("Earn")
  expect seat.flop().last_items(3)
    == ["Boo! The house wanted 25.", "These coins aren't kept.", "Next: The Crypt"]

  expect seat.press("\r").contains("Earn 35 coins to go on.")
  seat.expect_new_try(:crypt, takings: 100)
  expect seat.flop().last() == "Enter plays the act again."
  expect seat.press("\r").contains("Earn 35 coins to go on.")
  seat.expect_new_try(:crypt, takings: 100)
}

test "a flop in the last act still ends the show if that act has been passed" {
  var seat = seat_with_608()
  expect seat.press("\r").contains("The End. Takings: 708 coins")
  seat.tick_directly(3 * ticks_per_second)
  expect seat.press("r").contains("Passed. Your best is 100.")
  card = seat.flop()
  expect card.last_items(4) == [
    "Boo! The house wanted 60.",
    "These coins aren't kept.",
    "The End. Takings: 708 coins",
    "Enter starts a new show.",
  ]

  seat.tick_directly(2 * ticks_per_second - 1)
  expect card_text(seat.press("\r")) == card
  seat.tick_directly(1)
  expect seat.press("\r").contains("Earn 25 coins to go on.")
  seat.expect_new_try(:churchyard, takings: 0)
}

// Returns the colors of the header's figures and of their background, on a terminal that has 16.
fn figures_in_16_colors(frame: Frame) -> (Text, Text) {
  header = in_16_colors(frame).runs()[0]
  figures = header.first_where(run => run.text.contains("Target")) else panic("it has no target")
  (basic_name(figures.style.color), basic_name(figures.style.background))
}

test "in 16 colors, the header's figures are white, yellow or red, on none of those" {
  (lost, figures, color) = each(
    (List<Bone>(), "Dance 100  Target 25", "white"),
    ([:pelvis, :left_arm], "Dance 17  Target 25", "yellow"),
    ([:ribs], "Dance 2  Target 25", "red"),
  )

  var seat = seat_without(lost)
  (ink, behind) = figures_in_16_colors(seat.frame())
  expect seat.screen().contains(figures) and ink == color
  expect behind is not "white" | "yellow" | "red"
}

// Returns the words and signs that have the same color as their background.
fn unreadable(frame: Frame) -> List<Text> {
  runs = frame.runs().flat_map(row => copy row)
  written =
    runs.filter(run => run.text.chars.any(glyph => glyph is not ' ' | '▀'..='▓' | '⠁'..='⣿'))
  written.filter_map(run => {
    if basic_name(run.style.color) == basic_name(run.style.background) { run.text } else { none }
  })
}

test "in 16 colors, all the text of a try can be read, and the header's states stay apart" (
  act: Act,
  lost: List<Bone>,
  seed: u64,
) {
  var game = run_without(lost.first_items(3), act, seed), rng = random.new(seed)
  while game.phase is not :verdict(_) {
    // Frames are slow to read back, so this looks at a sample of them.
    for _ in 0..rng.below(120) {
      if cue_on_mark(game) is some((_, arrow)) and rng.below(4) > 0 { game.steer(arrow) }
      game.tick()
    }

    var shown = copy game
    match rng.below(8) {
      0 => shown.ask_to_quit()
      1 => shown.restart()
      else => {}
    }

    frame = theater(shown)
    expect unreadable(in_16_colors(frame)) == []
    prices = moves.pay(shown.stage.puppet.skeleton.gathered())
    (color, behind) = figures_in_16_colors(frame)
    expect (color == "white") == (prices + shown.tips() >= act.target)
    expect (color == "red") == (prices + shown.best_tips() < act.target)
    expect color is "white" | "yellow" | "red" and behind is not "white" | "yellow" | "red"
  }
}
