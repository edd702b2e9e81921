// Tips, as the tally and the takings show them.
import ../autopilot { dance_until, drift_to_dance, play_to_dance }
import ../cues { ticks_per_beat }
import ../view { Seat, seat_at_dance, tally_figures }

test "hitting every cue earns 152 an act, and 760 in all" {
  var seat = Seat()
  for number in 1..=5 {
    if number > 1 { _ = seat.press("\r") }
    expect seat.screen().contains("Dance 100  ")
    play_to_dance(edit seat.game)
    dance_until(edit seat.game, 20)
    screen = seat.screen()
    expect tally_figures(screen).join(", ")
      == "2 +1, 5 +3, 8 +4, 5 +3, 10 +5, 10 +5, 10 +5, 15 +8, 15 +8, 20 +10, 152"
    expect screen.contains("Dance 152  ") and screen.contains("Takings {152 * number}\n")
  }

  expect seat.screen().contains("The End. Takings: 760 coins")
}

test "a tip is shown and counted at the second hit, before its move has been paid" {
  var seat = seat_at_dance()
  first = seat.hit_next_cue()
  expect tally_figures(first)[0] == "2" and tally_figures(first)[10] == "0"
  expect first.contains("Dance 100  ")
  second = seat.hit_next_cue()
  expect tally_figures(second)[0] == "2 +1" and tally_figures(second)[10] == "1"
  expect second.contains("Dance 101  Target 25  Takings 0\n")
  expect tally_figures(seat.tick_by_timer(10))[10] == "3"
}

test "Enter keeps the tips that have been earned, and the other moves pay just their price" {
  (hits, figures, coins) = each(
    (0, "2, 5, 8, 5, 10, 10, 10, 15, 15, 20, 100", 100),
    (5, "2 +1, 5 +3, 8, 5, 10, 10, 10, 15, 15, 20, 104", 104),
  )

  var seat = seat_at_dance()
  for _ in 0..hits { _ = seat.hit_next_cue() }
  screen = seat.press("\r")
  expect tally_figures(screen).join(", ") == figures and screen.contains("Takings {coins}\n")
}

test "arrows earn nothing once the dance has been skipped" {
  var seat = seat_at_dance()
  _ = seat.hit_next_cue()
  seat.tick_directly(ticks_per_beat)
  verdict = seat.press("\r")
  expect seat.press(each("a", "d")) == verdict and seat.game.takings() == 100
}

test "a bare skull that hits both its cues is tipped, and still flops" {
  var seat = Seat()
  drift_to_dance(edit seat.game)
  for _ in 0..2 { _ = seat.hit_next_cue() }
  screen = seat.tick_by_timer(10)
  expect tally_figures(screen)[0] == "2 +1" and tally_figures(screen)[10] == "3"
  expect screen.contains("These coins aren't kept.") and screen.contains("Takings 0\n")
}
