// Playing an act again after it has been passed.
import ../autopilot { dance_until, play_to_dance }
import ../palette { red }
import ../view { Seat, seat_at_dance }

test "r after a cheer keeps the act's coins, and the act is paid once, for its best try" {
  (hits, takings) = each((0, 101), (2, 101), (4, 104))
  var seat = seat_at_dance()
  first = seat.dance_and_skip(hits: 2)
  expect first.contains("Takings 101\n") and not first.contains("best try")
  _ = seat.press(each("r", "rr", "r\rr"))
  seat.expect_new_try(:churchyard, takings: 101)

  play_to_dance(edit seat.game)
  second = seat.dance_and_skip(hits)
  expect second.contains("Takings {takings}\n") and second.contains("Only your best try is paid.")
  var again = Seat.at(seat.game)
  expect again.press("r").contains("Passed. Your best is {takings}.")
  _ = seat.press("\r")
  seat.expect_new_try(:crypt, takings)

  play_to_dance(edit seat.game)
  next = seat.press("\r")
  expect next.contains("Takings {takings + 100}\n") and not next.contains("best try")
}

test "a flop in an act that has been paid costs nothing, and r gives another try" {
  var seat = seat_at_dance()
  _ = seat.press("\rr")
  _ = seat.flop()
  expect seat.screen().contains("Boo!") and seat.screen().contains("Takings 100\n")
  expect seat.press("r").contains("Passed. Your best is 100.")
  seat.expect_new_try(:churchyard, takings: 100)
}

test "an act stays passed after r and a flop, and the next one still has to be earned" {
  var seat = seat_at_dance()
  playbill = seat.press("\rr")
  expect playbill.contains("Passed. Your best is 100.") and not playbill.contains("Earn")
  expect seat.flop().last_items(3)
    == ["Boo! The house wanted 25.", "These coins aren't kept.", "Next: The Crypt"]

  expect seat.press("\r").contains("Earn 35 coins to go on.")
  seat.expect_new_try(:crypt, takings: 100)
  expect seat.flop().last() == "Enter plays the act again."
  expect seat.press("\r").contains("Earn 35 coins to go on.")
  seat.expect_new_try(:crypt, takings: 100)
}

test "a flop in a passed act turns the header red, and the card still names the next act" {
  var seat = seat_at_dance()
  dance_until(edit seat.game, 20)
  _ = seat.press("\r")
  play_to_dance(edit seat.game)
  playbill = seat.press("\rr")
  expect playbill.contains("Passed. Your best is 100.") and playbill.contains("Takings 252\n")

  expect seat.flop().last() == "Next: The Haunted Library"
  expect seat.header_is("Dance 2  Target 35  Takings 252", red)
}
