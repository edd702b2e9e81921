// A Session runs the view with no terminal.

type Seat { session: ui.Session, game: Game }

fn Seat.new(size: (Int, Int) = (80, 24)) -> Seat {
  var seat = Seat { session: ui.Session.new(size), game: Game.new(1) }
  _ = seat.screen()
  seat
}

fn Seat.screen(edit self) -> Text {
  @session.render((edit provider) => with ui.View = edit provider { show(edit @game) }).text()
}

fn Seat.press(edit self, keys: Str) -> Text {
  @session.send_keys(keys)
  @screen()
}

fn Seat.wait(edit self, ticks: Int) -> Text {
  for _ in 0..ticks {
    @session.advance(1s / ticks_per_second)
    _ = @screen()
  }

  @screen()
}

test "the skeleton stands on the stage, with its act and its moves" {
  var seat = Seat()
  screen = seat.screen()
  expect screen.contains("▀▀▀█▀▀▀")
  expect screen.contains("Act 1/5 The Churchyard") and screen.contains("Dance 100  Target 25")
  expect screen.contains("Leap+Flap   │ Nod Rattle") and screen.contains("Can-can Macabre")
}

test "Space spreads the strings, and an arrow or a letter steers" {
  var seat = Seat()
  expect seat.press(" " + each("\x1b[A", "w", "k")).contains("Space draw in")
  expect seat.game.stage.puppet.aim.y == 16.0
}

test "a crash is announced, and lowers the dance's worth" {
  var seat = Seat()
  _ = seat.press("\r")
  while seat.game.stage.news is none { seat.game.tick() }
  expect seat.screen().contains("Crash! There goes the right hand.")
  expect seat.screen().contains("Dance 65")
}

test "p pauses the timer's ticks, and goes on again" {
  var seat = Seat()
  _ = seat.press("\r")
  _ = seat.wait(3)
  _ = seat.press("p")
  _ = seat.wait(3)
  expect seat.game.stage.ticks == 3
  _ = seat.press("p")
  _ = seat.wait(3)
  expect seat.game.stage.ticks == 6
}

test "the show waits while the window is too small, and q still quits" {
  var seat = Seat()
  _ = seat.press("\r")
  seat.session.resize(each((79, 24), (80, 23)))
  expect seat.screen().contains("needs a window of 80 by 24")
  _ = seat.wait(5)
  expect seat.game.stage.ticks == 0
  _ = seat.press("q")
  expect seat.session.has_quit()
}

test "the theater is centered in a large window" {
  var seat = Seat((100, 30))
  expect seat.screen().lines()[3].starts_with(" ".repeat(11) + "Act 1/5")
}
