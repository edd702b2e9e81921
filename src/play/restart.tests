// Giving up a try by r.
import ../autopilot { dance_until, play_to_dance }
import ../cues { ticks_per_beat }
import ../palette { red, white }
import ../puppet { ticks_per_second }
import ../skeleton { Bone }
import ../view { Seat, boards, intermission, right_arrow, seat_at_dance }

test "r gives up a run that has lost the ribcage, and the new scenery waits for Enter" {
  var seat = Seat()
  first = seat.game.stage.scenery
  _ = seat.press(" \r")
  while seat.game.stage.state(:ribs) is not :snagged { seat.game.tick() }
  expect seat.header_is("Dance 2  ", red) and boards(seat.screen()).contains("ribcage")

  _ = seat.press("r")
  seat.expect_new_try(:churchyard, takings: 0)
  second = seat.game.stage.scenery
  expect second != first and second.flats.map(flat => flat.x) == first.flats.map(flat => flat.x)
  _ = seat.tick_by_timer(10)
  expect seat.game.stage.scenery == second
  _ = seat.press("\r")
  _ = seat.tick_by_timer(1)
  expect seat.game.stage.scenery.flats[0].x < second.flats[0].x
}

test "R in the second act keeps the first act's pay and tips" {
  var seat = seat_at_dance()
  dance_until(edit seat.game, 20)
  _ = seat.press("\r\r ")
  seat.tick_directly(10 * ticks_per_second)
  expect seat.game.phase is :rolling and seat.game.stage.puppet.grip is :wide

  _ = seat.press("R")
  seat.expect_new_try(:crypt, takings: 152)
  play_to_dance(edit seat.game)
  expect seat.press("\r").contains("Takings 252\n")
}

test "r gives up a dance, with its tips and its stumble" {
  var seat = seat_at_dance()
  for _ in 0..4 { _ = seat.hit_next_cue() }
  expect seat.header_is("Dance 104  ", white)
  seat.tick_directly(ticks_per_beat)
  _ = seat.press("w")
  seat.tick_directly(3)
  expect seat.game.phase is :dancing(dance) and dance.current() == :sway
  expect seat.game.stage.puppet.stumble_ticks > 0

  _ = seat.press("r")
  seat.expect_new_try(:churchyard, takings: 0)
  play_to_dance(edit seat.game)
  while seat.game.phase is :dancing(_) {
    expect seat.game.stage.puppet.stumble_ticks == 0
    seat.game.tick()
  }

  expect seat.screen().contains("│ Coins                      100 │")
}

test "r ends a pause in a run or a count-in, so that Space and Enter work at once" {
  var seat = Seat()
  if each(false, true) { play_to_dance(edit seat.game) } else { _ = seat.press("\r") }
  expect boards(seat.press("p")).contains(intermission)
  _ = seat.press("r")
  seat.expect_new_try(:churchyard, takings: 0)
  expect seat.press(" ").contains("Space draw in")
  _ = seat.press("\r")
  _ = seat.tick_by_timer(3)
  expect seat.game.phase is :rolling and seat.game.stage.ticks == 3
}

test "after r, a crash no longer keeps Space from working" {
  var seat = Seat()
  _ = seat.press("\r")
  while seat.game.stage.news is none { seat.game.tick() }
  expect boards(seat.tick_by_timer(5)).contains("Crash!")
  _ = seat.press("r")
  seat.expect_new_try(:churchyard, takings: 0)
  _ = seat.press(" ")
  expect Bone.all[1..].all(bone => seat.game.stage.state(bone) is :dangling)
}

test "after a flop in an act that hasn't been passed, r does just what Enter does" {
  var seat = Seat()
  _ = seat.flop()
  expect seat.screen().contains("Boo! The house wanted 25.")

  var other = Seat.at(seat.game)
  expect seat.press("r") == other.press("\r") and seat.game.stage == other.game.stage
  seat.expect_new_try(:churchyard, takings: 0)
}

test "on a playbill, r puts the puppet back on its mark, however often it's pressed" {
  var seat = seat_at_dance(:crypt)
  _ = seat.press("\r\r" + right_arrow.repeat(8))
  seat.tick_directly(ticks_per_second)
  expect seat.press(" ").contains("Takings 200\n") and seat.skull().x > 55.0
  for _ in 0..20 {
    _ = seat.press("r")
    seat.expect_new_try(:library, takings: 200)
  }
}
