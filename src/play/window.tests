// Windows that are larger or smaller than the stage.
import ../puppet { ticks_per_second }
import ../view { Seat, boards, question }

test "the theater is centered in a large window" {
  var seat = Seat((100, 30))
  expect seat.screen().lines()[3].starts_with(" ".repeat(11) + "Act 1/5")
}

test "the show waits while the window is too small, and q still quits" {
  var seat = Seat()
  _ = seat.press("\r")
  seat.session.resize(each((79, 24), (80, 23)))
  expect seat.screen().contains("needs a window of 80 by 24")
  _ = seat.tick_by_timer(5)
  expect seat.game.stage.ticks == 0
  _ = seat.press("q")
  expect seat.session.has_quit()
}

test "r does nothing while the window is too small" {
  var seat = Seat()
  _ = seat.press("\r")
  before = seat.game.stage
  seat.session.resize(each((79, 24), (80, 23)))
  _ = seat.screen()
  _ = seat.press("r")
  seat.session.resize((80, 24))
  expect seat.screen().contains("p pause") and seat.game.stage == before
}

test "one q quits a new game in a window that's too small, however small" {
  var seat = Seat(each((60, 20), (1, 1), (0, 0)))
  _ = seat.press("q")
  expect seat.session.has_quit()
}

test "Space in a window that's too small leaves the question up, for a second q to answer" {
  var seat = Seat()
  _ = seat.press("\r")
  _ = seat.tick_by_timer(2 * ticks_per_second)
  _ = seat.press("q")
  before = seat.frame()

  seat.session.resize((60, 20))
  _ = seat.screen()
  _ = seat.press(" ")
  seat.session.resize((80, 24))
  expect seat.frame().runs() == before.runs() and boards(seat.screen()).contains(question)
  _ = seat.press("q")
  expect seat.session.has_quit()
}
