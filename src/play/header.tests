// The header's figures, and their color.
import ../acts { Act }
import ../autopilot { cue_on_mark, dance_until, drift }
import ../palette { red, white, yellow }
import ../picture { Ink }
import ../screen { hue }
import ../skeleton { Bone }
import ../view { Seat, seat_without, tally_figures }

// Returns a seat at tick 8 of the first beat, without the pelvis and the left arm.
fn seat_worth_17() -> Seat {
  var seat = seat_without([:pelvis, :left_arm])
  while cue_on_mark(seat.game) is none {
    expect seat.header_is("Dance 17  ", yellow)
    seat.game.tick()
  }

  seat
}

test "the header follows the run, and turns red when the dance wouldn't meet the target" {
  var seat = Seat()
  expect seat.screen().contains("············") and hue(seat.style_of("Target").color) is :white
  drift(edit seat.game)
  expect seat.screen().contains("━━━━━━━━━━━━") and hue(seat.style_of("Target").color) is :red
  expect seat.screen().contains("Dance 2  Target 25  Takings 0")
}

test "in a run, the header is yellow just if tips could save the act, even with the strings wide" {
  cases: List<(List<Bone>, Act, Text, Ink)> = [
    ([:pelvis], :crypt, "Dance 37  Target 35", white),
    ([:pelvis, :left_arm], :churchyard, "Dance 17  Target 25", yellow),
    ([:pelvis, :left_arm], :crypt, "Dance 17  Target 35", red),
    ([:left_hand, :right_shin], :ship, "Dance 50  Target 50", white),
    ([:left_hand, :right_shin], :belfry, "Dance 50  Target 60", yellow),
    ([:pelvis], :belfry, "Dance 37  Target 60", red),
    ([:ribs], :churchyard, "Dance 2  Target 25", red),
  ]

  (lost, act, figures, ink) = each(cases)
  var seat = seat_without(lost, act)
  expect seat.header_is(figures, ink)
  _ = seat.press(" ")
  expect seat.header_is(figures, ink)
}

test "tips save an act that's eight coins short, though the Nod's is missed" {
  var seat = seat_worth_17()
  _ = seat.press("w")
  for (worth, ink) in [(17, yellow), (17, yellow), (20, yellow), (20, yellow), (25, white)] {
    _ = seat.hit_next_cue()
    expect seat.header_is("Dance {worth}  ", ink)
  }

  screen = seat.tick_by_timer(10)
  expect tally_figures(screen)[10] == "25" and screen.contains("Bravo!")
  expect seat.header_is("Dance 25  Target 25  Takings 25", white)
}

test "the header turns red at the miss that loses the act, by an arrow or by none" {
  var seat = seat_worth_17()
  dance_until(edit seat.game, 2)
  seat.tick_directly(14)
  expect seat.header_is("Dance 18  ", yellow)
  if each(false, true) { _ = seat.press("w") } else { seat.game.tick() }
  expect seat.header_is("Dance 18  ", red)

  dance_until(edit seat.game, 6)
  screen = seat.screen()
  expect tally_figures(screen)[10] == "23" and screen.contains("Boo! The house wanted 25.")
  expect seat.header_is("Dance 23  Target 25  Takings 0", red)
  _ = seat.press("\r")
  expect seat.header_is("Dance 100  Target 25  Takings 0", white)
}

test "the header stays yellow in a pause, and turns red if the tips that it counted on are skipped" {
  var seat = seat_worth_17()
  _ = seat.press("p")
  expect seat.header_is("Dance 17  ", yellow)
  _ = seat.press("\r\r")
  expect seat.header_is("Dance 17  ", red)
}

test "the header is red from the moment that the ribcage goes" {
  var seat = Seat()
  _ = seat.press(" \r")
  while seat.game.stage.state(:ribs) is not :snagged { seat.game.tick() }
  expect seat.header_is("Dance 2  ", red)
}
