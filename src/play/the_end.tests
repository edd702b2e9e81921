// The last verdict, and the new show that follows it.
import ../autopilot { dance_until, play_to_dance, play_well }
import ../puppet { ticks_per_second }
import ../view { Seat, card_text, question, seat_at_dance }

// Returns a seat at the count-in of the last dance, after four acts in which every cue was hit.
fn seat_with_608() -> Seat {
  var seat = Seat()
  play_to_dance(edit seat.game)
  while seat.game.act is not :belfry {
    dance_until(edit seat.game, 20)
    seat.game.proceed()
    play_to_dance(edit seat.game)
  }

  expect seat.screen().contains("Takings 608\n")
  seat
}

test "the last card adds up the takings" {
  var seat = Seat()
  for _ in 0..4 {
    play_well(edit seat.game)
    expect seat.screen().contains("A standing ovation!") and seat.screen().contains("Next: The")
    _ = seat.press("\r")
  }

  play_well(edit seat.game)
  expect seat.screen().contains("The End. Takings: 500 coins")
  expect seat.screen().contains("Target 60  Takings 500")
}

test "two quick Enters in the last dance leave the final score up" {
  var seat = seat_with_608()
  _ = seat.press("\r")
  _ = seat.tick_by_timer(5)
  expect seat.press("\r").contains("The End. Takings: 708 coins")
  expect seat.tick_by_timer(3 * ticks_per_second).contains("The End. Takings: 708 coins")
  expect seat.press("\r").contains("Earn 25 coins to go on.")
  seat.expect_new_try(:churchyard, takings: 0)
}

test "at The End, an early Enter only takes the question down, and a later one starts a new show" {
  var seat = seat_at_dance(:belfry)
  card = seat.press("\r")
  expect card.contains("The End") and seat.press("q").contains(question)
  expect seat.press("\r") == card

  _ = seat.press("q")
  expect seat.tick_by_timer(3 * ticks_per_second).contains(question)
  _ = seat.press("\r")
  seat.expect_new_try(:churchyard, takings: 0)
}

test "r at the end of the show plays the last act again, and a new show still starts from nothing" {
  var seat = seat_at_dance(:belfry)
  expect seat.press("\r").contains("The End. Takings: 500 coins")
  _ = seat.press("r")
  seat.expect_new_try(:belfry, takings: 500)

  play_to_dance(edit seat.game)
  expect card_text(seat.dance_and_skip(hits: 2)).last_items(4) == [
    "Only your best try is paid.",
    "A standing ovation!",
    "The End. Takings: 501 coins",
    "Enter starts a new show.",
  ]

  seat.tick_directly(2 * ticks_per_second)
  _ = seat.press("\r")
  seat.expect_new_try(:churchyard, takings: 0)
}

test "a flop in the last act still ends the show if that act has been passed" {
  var seat = seat_with_608()
  expect seat.press("\r").contains("The End. Takings: 708 coins")
  seat.tick_directly(3 * ticks_per_second)
  expect seat.press("r").contains("Passed. Your best is 100.")
  card = seat.flop()
  expect card.last_items(4) == [
    "Boo! The house wanted 60.",
    "These coins aren't kept.",
    "The End. Takings: 708 coins",
    "Enter starts a new show.",
  ]

  seat.tick_directly(2 * ticks_per_second - 1)
  expect card_text(seat.press("\r")) == card
  seat.tick_directly(1)
  expect seat.press("\r").contains("Earn 25 coins to go on.")
  seat.expect_new_try(:churchyard, takings: 0)
}
