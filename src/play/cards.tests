// What the playbill, the tally and the verdict say.
import ../acts { Act }
import ../autopilot { drift, play_to_dance, play_well }
import ../backdrop { backdrop }
import ../dance { count_in_ticks, ticks_per_move }
import ../layout { stage_top }
import ../puppet { ticks_per_second }
import ../screen { Screen, painted }
import ../view { Seat, card_text }

test "the playbill gives way to the scenery" {
  var seat = Seat()
  expect seat.screen().contains("Earn 25 coins to go on.")
  expect not seat.press("\r").contains("Earn 25")
}

test "each act's playbill has its own number, title, target and backdrop" {
  var seat = Seat()
  for number, act in Act.all {
    screen = seat.screen()
    expect screen.contains("Act {number + 1}/5 {act.title}")
    expect screen.contains("Act {number + 1}: {act.title}")
    expect screen.contains("Earn {act.target} coins to go on.")
    expect screen.contains("Target {act.target}  Takings {100 * number}\n")

    // Nothing stands in front of these columns.
    cloth = painted((edit canvas) => canvas = backdrop(act, 0.0))
    expect Screen.of(seat.frame(), stage_top, []).backgrounds(16) == cloth.backgrounds(16)

    play_well(edit seat.game)
    if act.next() is some(next) { expect seat.screen().contains("Next: {next.title}") }
    _ = seat.press("\r")
  }
}

test "the tally says what to do during the count-in, and then marks the Nod" {
  var seat = Seat()
  play_to_dance(edit seat.game)
  expect card_text(seat.screen()).last() == "Press each arrow in the light."
  expect card_text(seat.tick_by_timer(2 * ticks_per_second - 1)).last()
    == "Press each arrow in the light."
  expect seat.screen().contains("│ Nod                            │")
  expect not seat.tick_by_timer(1).contains("Press each arrow") and seat.style_of("Nod    ").reverse
}

test "the tally marks the move that's on, and prices only the moves that have begun" {
  var seat = Seat()
  play_to_dance(edit seat.game)
  seat.tick_directly(count_in_ticks + 2 * ticks_per_move)
  screen = seat.screen()
  expect screen.contains("│ Rattle                       5 │")
  expect screen.contains("│ Sway                         8 │")
  expect screen.contains("│ Shrug                          │")
  expect screen.contains("│ Coins                        7 │")
  expect seat.style_of("Sway    ").reverse and not seat.style_of("Rattle    ").reverse
  expect seat.press("\r").contains("│ Coins                      100 │")
}

test "a dance that meets the target with bones missing is paid, but gets no ovation" {
  var seat = Seat()
  play_to_dance(edit seat.game, misses_last_flat: true)
  screen = seat.press("\r")
  earned = seat.game.pay_and_tips()
  expect 25 <= earned < 100
  expect screen.contains("Bravo!") and not screen.contains("ovation")
  expect screen.contains("Dance {earned}  Target 25  Takings {earned}\n")
}

test "a flop's card lists the moves that were lost" {
  var seat = Seat()
  drift(edit seat.game)
  expect seat.screen().contains("Draw the strings in to dance!")
  _ = seat.press(" ")
  expect seat.tick_by_timer(30).contains("│ Coins                        0 │")
  screen = seat.press("\r")
  expect screen.contains("│ Nod                          2 │")
    and screen.count("no bones for it") == 9
  expect screen.contains("│ Coins                        2 │")
  expect screen.contains("Boo! The house wanted 25.")
}

test "in every act, a flop's card says that its coins aren't kept, and they aren't" {
  var seat = Seat()
  for number, act in Act.all {
    expect seat.flop().last_items(3) == [
      "Boo! The house wanted {act.target}.",
      "These coins aren't kept.",
      "Enter plays the act again.",
    ]

    expect seat.screen().contains("Takings {100 * number}\n")
    _ = seat.press("\r")
    play_well(edit seat.game)
    expect not seat.screen().contains("aren't kept")
    _ = seat.press("\r")
  }
}
