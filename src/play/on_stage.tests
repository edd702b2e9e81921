// What's seen on the stage as the puppet plays, and how fast it goes.
import ../autopilot { drift_to_dance }
import ../dance { count_in_ticks }
import ../game { Game }
import ../geometry { nearest, point, stage_height }
import ../puppet { ticks_per_second }
import ../view { Seat, boards, left_arrow }

// The jaw is the skull's lowest row, two pixels below its middle, and has three white teeth.
fn Seat.expect_jaw(edit self) {
  jaw = @skull().plus(point(0.0, 2.0))
  expect nearest(jaw.y) < stage_height
  for x in [-2.0, 0.0, 2.0] { expect @hue_at(jaw.plus(point(x, 0.0))) == :white }
}

test "the skeleton stands on the stage, with its act and its moves" {
  var seat = Seat()
  screen = seat.screen()
  expect screen.contains("▀▀▀█▀▀▀")
  expect screen.contains("Act 1/5 The Churchyard") and screen.contains("Dance 100  Target 25")
  expect screen.contains("Leap+Flap   │ Nod Rattle") and screen.contains("Can-can Macabre")
}

test "the show ticks thirty times a second" {
  var seat = Seat()
  _ = seat.press("\r")
  for _ in 0..100 {
    seat.session.advance(10ms)
    _ = seat.screen()
  }

  expect seat.game.stage.ticks == 30
}

test "the skull, a flat, a ribbon and a hook are each on the screen where they are on the stage" {
  var seat = Seat()
  _ = seat.press("\r")
  expect seat.hue_at(seat.skull().plus(point(0.0, -2.0))) == :white

  while seat.game.stage.scenery.flats[0].x > 60.0 { seat.game.tick() }
  flat = seat.game.stage.scenery.flats[0]
  for (y, is_solid) in [
    (flat.gap_top - 1.0, true),
    (flat.gap_top, false),
    (flat.gap_bottom, false),
    (flat.gap_bottom + 1.0, true),
  ] {
    expect (seat.hue_at(point(flat.x, y)) is not none) == is_solid
  }

  while seat.game.stage.scenery.ribbons[0].end.x > 60.0 { seat.game.tick() }
  ribbon = seat.game.stage.scenery.ribbons[0]
  expect ribbon.bone == :pelvis and seat.hue_at(ribbon.end.plus(point(1.0, 0.0))) == :green

  while seat.game.stage.scenery.hooks[3].x > 60.0 { seat.game.tick() }
  expect seat.hue_at(seat.game.stage.scenery.hooks[3].barb().plus(point(1.0, 0.0))) == :red
}

test "a crash is announced, and lowers the dance's worth" {
  var seat = Seat()
  _ = seat.press("\r")
  while seat.game.stage.news is none { seat.game.tick() }
  expect seat.screen().contains("Crash! There goes the right hand.")
  expect seat.screen().contains("Dance 65") and seat.screen().contains(" Leap        │ Nod")
}

test "a flat that has gone off the left edge doesn't snag the shin that it was holding back" {
  var seat = Seat.at(Game.new(7))
  _ = seat.press(" " + left_arrow + "\r")
  seat.tick_directly(1313)
  expect seat.game.stage.state(:left_shin) is :dangling
  expect not boards(seat.tick_by_timer(1)).contains("left shin")

  seat.tick_directly(ticks_per_second)
  expect seat.game.stage.state(:left_shin) is :dangling
  expect seat.game.stage.puppet.body(:left_shin).at.x > 0.0
}

test "a bare skull nods and takes its verdict with its jaw above the boards" {
  var seat = Seat(), heights = Set<Int>(), places = Set<Int>()
  drift_to_dance(edit seat.game)
  expect not seat.game.stage.puppet.skeleton.has(:ribs)

  while seat.game.phase is :dancing(_) {
    seat.game.tick()
    seat.expect_jaw()
    heights.add(nearest(seat.skull().y))
    places.add(nearest(seat.skull().x))
  }

  expect heights.size >= 2 and places.size >= 3
  for _ in 0..ticks_per_second {
    seat.game.tick()
    seat.expect_jaw()
  }
}

test "a bare skull is seen to stumble, with its jaw above the boards" {
  var seat = Seat(), furthest = 0.0
  drift_to_dance(edit seat.game)
  seat.tick_directly(count_in_ticks + each(0, 8, 26, 35))
  _ = seat.press("w")
  for _ in 0..ticks_per_second {
    seat.game.tick()
    seat.expect_jaw()
    furthest = max(furthest, seat.skull().x)
  }

  // Its Nod takes it less than two pixels from its mark.
  expect furthest > 29.0 and seat.skull().x < 26.0
}
