// A Session runs the view with no terminal.
import ./autopilot { drift, play_well }
import ./geometry { Point, nearest, point }
import ./screen { Hue, Screen }

type Seat { session: ui.Session, game: Game }

fn Seat.new(size: (Int, Int) = (80, 24)) -> Seat {
  var seat = Seat { session: ui.Session.new(size), game: Game.new(1) }
  _ = seat.screen()
  seat
}

fn Seat.frame(edit self) -> Frame {
  @session.render((edit provider) => with ui.View = edit provider { show(edit @game) })
}

fn Seat.screen(edit self) -> Text { @frame().text() }

fn Seat.hue_at(edit self, at: Point) -> Hue? {
  Screen.of(@frame(), stage_top, backdrop: [233, 234, 235]).pixel(nearest(at.x), nearest(at.y))
}

fn Seat.press(edit self, keys: Str) -> Text {
  @session.send_keys(keys)
  @screen()
}

fn Seat.wait(edit self, ticks: Int) -> Text {
  for _ in 0..ticks {
    @session.advance(1s / ticks_per_second)
    _ = @screen()
  }

  @screen()
}

test "the skeleton stands on the stage, with its act and its moves" {
  var seat = Seat()
  screen = seat.screen()
  expect screen.contains("▀▀▀█▀▀▀")
  expect screen.contains("Act 1/5 The Churchyard") and screen.contains("Dance 100  Target 25")
  expect screen.contains("Leap+Flap   │ Nod Rattle") and screen.contains("Can-can Macabre")
}

fn Seat.skull(self) -> Point { @game.stage.puppet.body(:skull).at }

test "Space spreads the strings, and an arrow or a letter steers the skull a step that way" {
  (keys, place) = each(
    (["\x1b[D", "a", "h"], point(20.0, 20.0)),
    (["\x1b[C", "d", "l"], point(28.0, 20.0)),
    (["\x1b[A", "w", "k"], point(24.0, 16.0)),
    (["\x1b[B", "s", "j"], point(24.0, 24.0)),
  )

  var seat = Seat()
  expect seat.press(" " + each(keys)).contains("Space draw in")
  expect seat.game.stage.puppet.aim == place
  for _ in 0..ticks_per_second { seat.game.tick() }
  expect seat.skull().distance(place) < 0.1
}

test "with the strings drawn in, Left and Right walk, and Down does nothing" {
  (key, across) = each(("a", -4.0), ("d", 4.0), ("s", 0.0))
  var seat = Seat()
  start = seat.skull()
  _ = seat.press(key)
  for _ in 0..ticks_per_second { seat.game.tick() }
  expect seat.skull().distance(start.plus(point(across, 0.0))) < 0.1
  expect seat.game.stage.puppet.skeleton.is_whole()
}

test "with the strings drawn in, Up jumps" {
  var seat = Seat()
  start = seat.skull()
  _ = seat.press("w")
  for _ in 0..ticks_per_second / 2 { seat.game.tick() }
  expect seat.skull().y < start.y - 10.0 and seat.skull().x == start.x
}

test "a crash is announced, and lowers the dance's worth" {
  var seat = Seat()
  _ = seat.press("\r")
  while seat.game.stage.news is none { seat.game.tick() }
  expect seat.screen().contains("Crash! There goes the right hand.")
  expect seat.screen().contains("Dance 65") and seat.screen().contains(" Leap        │ Nod")
}

test "the skull, a flat, a ribbon and a hook are each on the screen where they are on the stage" {
  var seat = Seat()
  _ = seat.press("\r")
  expect seat.hue_at(seat.skull().plus(point(0.0, -2.0))) == :white

  while seat.game.stage.scenery.flats[0].x > 60.0 { seat.game.tick() }
  flat = seat.game.stage.scenery.flats[0]
  for (y, is_solid) in [
    (flat.gap_top - 1.0, true),
    (flat.gap_top, false),
    (flat.gap_bottom, false),
    (flat.gap_bottom + 1.0, true),
  ] {
    expect (seat.hue_at(point(flat.x, y)) is not none) == is_solid
  }

  while seat.game.stage.scenery.ribbons[0].end.x > 60.0 { seat.game.tick() }
  ribbon = seat.game.stage.scenery.ribbons[0]
  expect ribbon.bone == :pelvis and seat.hue_at(ribbon.end.plus(point(1.0, 0.0))) == :green

  while seat.game.stage.scenery.hooks[3].x > 60.0 { seat.game.tick() }
  expect seat.hue_at(seat.game.stage.scenery.hooks[3].barb().plus(point(1.0, 0.0))) == :red
}

test "p pauses the timer's ticks, and goes on again" {
  var seat = Seat()
  _ = seat.press("\r")
  _ = seat.wait(3)
  _ = seat.press("p")
  _ = seat.wait(3)
  expect seat.game.stage.ticks == 3
  _ = seat.press("p")
  _ = seat.wait(3)
  expect seat.game.stage.ticks == 6
}

test "the show waits while the window is too small, and q still quits" {
  var seat = Seat()
  _ = seat.press("\r")
  seat.session.resize(each((79, 24), (80, 23)))
  expect seat.screen().contains("needs a window of 80 by 24")
  _ = seat.wait(5)
  expect seat.game.stage.ticks == 0
  _ = seat.press("q")
  expect seat.session.has_quit()
}

test "the theater is centered in a large window" {
  var seat = Seat((100, 30))
  expect seat.screen().lines()[3].starts_with(" ".repeat(11) + "Act 1/5")
}

test "the playbill gives way to the scenery" {
  var seat = Seat()
  expect seat.screen().contains("Earn 25 coins to go on.")
  expect not seat.press("\r").contains("Earn 25")
}

test "a flop's card lists the moves that were lost" {
  var seat = Seat()
  drift(edit seat.game)
  expect seat.screen().contains("Draw the strings in to dance!")
  _ = seat.press(" ")
  expect seat.wait(30).contains("│ Coins                        0 │")
  screen = seat.press("\r")
  expect screen.contains("│ Nod                          2 │")
    and screen.count("no bones for it") == 9
  expect screen.contains("│ Coins                        2 │")
  expect screen.contains("Boo! The house wanted 25.")
}

test "the last card adds up the takings" {
  var seat = Seat()
  for _ in 0..4 {
    play_well(edit seat.game)
    expect seat.screen().contains("A standing ovation!") and seat.screen().contains("Next: The")
    _ = seat.press("\r")
  }

  play_well(edit seat.game)
  expect seat.screen().contains("The End. Takings: 500 coins")
  expect seat.screen().contains("Target 60  Takings 500")
}
