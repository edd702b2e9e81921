// The question that q asks, and what answers it or takes it down.
import ../puppet { ticks_per_second }
import ../view {
  Part, Seat, boards, game_at, intermission, is_in_light, keys_of_play, question, seat_at_dance,
  stage_cells,
}

type Touch = q | capital_q | key_of_play(u8) | idle_key | tick

test "q stops a run and asks, another key takes the question down, and a second q quits" {
  var seat = seat_at_dance()
  _ = seat.press("\r\r\r")
  _ = seat.tick_by_timer(2 * ticks_per_second)
  before = seat.frame()
  _ = seat.press("q")
  expect not seat.session.has_quit()
  expect boards(seat.tick_by_timer(5)).contains(question)
  expect stage_cells(seat.frame()) == stage_cells(before)

  expect boards(seat.press("w")).contains(intermission)
  expect seat.press("p").contains("Takings 100\n") and seat.frame().runs() == before.runs()
  _ = seat.tick_by_timer(1)
  expect seat.game.act is :crypt and seat.game.stage.ticks == 2 * ticks_per_second + 1

  _ = seat.press("qQ")
  expect seat.session.has_quit()
}

test "Enter takes the question down, and then goes on with a dance or leaves its verdict" {
  var seat = seat_at_dance()
  expect not seat.press("q\r").contains(question) and seat.board_cells().count(is_in_light) == 12
  phase = seat.game.phase
  _ = seat.tick_by_timer(1)
  expect seat.game.phase is :dancing(_) and seat.game.phase != phase
  expect seat.press("\r").contains("Takings 100\n")

  expect seat.press("q").contains(question)
  expect seat.press("\r").contains("Earn 35 coins to go on.")
  seat.expect_new_try(:crypt, takings: 100)
}

test "on a playbill, Space takes the question down and scatters the bones, and q asks again" {
  var seat = Seat()
  expect boards(seat.press("q")).contains(question)
  expect not seat.press(" ").contains(question) and seat.game.stage.puppet.grip is :wide
  expect boards(seat.press("q")).contains(question) and not seat.session.has_quit()
}

// The twin gets the same keys and ticks, but is only paused by a q.
test "at any time, only a q that answers the question quits, and other keys do their usual job" (
  part: Part,
  touches: List<Touch>,
) {
  set_time_limit(120s)
  var seat = Seat.at(game_at(part)), twin = Seat.at(seat.game), is_asked = false
  for touch in touches {
    match touch {
      :q | :capital_q => {
        _ = seat.press(if touch is :q { "q" } else { "Q" })
        expect seat.session.has_quit() == is_asked
        if is_asked { return }
        twin.game.pause()
        is_asked = true
      }
      :key_of_play(number) => {
        key = keys_of_play()[number % keys_of_play().size]
        _ = (seat.press(key), twin.press(key))
        is_asked = false
      }
      :idle_key => _ = seat.press("x")
      :tick => {
        seat.tick_directly(1)
        twin.tick_directly(1)
      }
    }

    expect not seat.session.has_quit() and boards(seat.screen()).contains(question) == is_asked
    expect stage_cells(seat.frame()) == stage_cells(twin.frame())
    expect seat.game.phase == twin.game.phase and seat.game.stage == twin.game.stage
    expect seat.game.is_paused == twin.game.is_paused and seat.game.takings() == twin.game.takings()
  }
}
