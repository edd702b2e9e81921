// The keys that move the puppet, their capitals, and the line that names them.
import ../autopilot { play_well }
import ../geometry { point }
import ../puppet { ticks_per_second }
import ../view { Part, Seat, game_at, is_alike }

test "Space spreads the strings, and an arrow or a letter steers the skull a step that way" {
  (keys, place) = each(
    (["\x1b[D", "a", "h"], point(20.0, 20.0)),
    (["\x1b[C", "d", "l"], point(28.0, 20.0)),
    (["\x1b[A", "w", "k"], point(24.0, 16.0)),
    (["\x1b[B", "s", "j"], point(24.0, 24.0)),
  )

  var seat = Seat()
  expect seat.press(" " + each(keys)).contains("Space draw in")
  expect seat.game.stage.puppet.aim == place
  seat.tick_directly(ticks_per_second)
  expect seat.skull().distance(place) < 0.1
}

test "with the strings drawn in, Left and Right walk, and Down does nothing" {
  (key, across) = each(("a", -4.0), ("d", 4.0), ("s", 0.0))
  var seat = Seat()
  start = seat.skull()
  _ = seat.press(key)
  seat.tick_directly(ticks_per_second)
  expect seat.skull().distance(start.plus(point(across, 0.0))) < 0.1
  expect seat.game.stage.puppet.skeleton.is_whole()
}

test "with the strings drawn in, Up jumps" {
  var seat = Seat()
  start = seat.skull()
  _ = seat.press("w")
  seat.tick_directly(ticks_per_second / 2)
  expect seat.skull().y < start.y - 10.0 and seat.skull().x == start.x
}

test "the last line names the keys that work now" {
  var seat = Seat()
  expect seat.screen()
    .contains("Space scatter   ←→ walk   ↑ jump   Enter begin   r restart   q quit")
  expect seat.press("\r")
    .contains("Space scatter   ←→ walk   ↑ jump   p pause   r restart   q quit")
  expect seat.press("p").contains("p or Enter go on   r restart   q quit")
  expect seat.press("\r ").contains("Space draw in   ←→↑↓ steer   p pause   r restart   q quit")
  expect seat.press("r ").contains("Space draw in   ←→↑↓ steer   Enter begin   r restart   q quit")
  play_well(edit seat.game)
  expect seat.screen().contains("Enter go on   r restart   q quit")
}

test "P pauses a run, and P goes on" {
  var seat = Seat()
  _ = seat.press("\rP")
  expect seat.game.phase is :rolling and seat.game.is_paused
  _ = seat.press("P")
  expect seat.game.phase is :rolling and not seat.game.is_paused
}

test "during a run, a capital steers the wide strings a step" {
  (keys, place) = each(
    (["A", "H"], point(20.0, 20.0)),
    (["D", "L"], point(28.0, 20.0)),
    (["W", "K"], point(24.0, 16.0)),
    (["S", "J"], point(24.0, 24.0)),
  )

  var seat = Seat()
  _ = seat.press("\r " + each(keys))
  expect seat.game.stage.puppet.aim == place
}

test "during a run with the strings drawn in, W jumps" {
  var seat = Seat()
  start = seat.skull()
  _ = seat.press("\rW")
  seat.tick_directly(ticks_per_second / 2)
  expect seat.skull().y < start.y - 10.0
}

test "every capital does just what its small letter does, in every part of the show" {
  var game = game_at(each(Part.all))
  if each(false, true) { game.toggle() }
  size = each((80, 24), (79, 24))
  for letter in "abcdefghijklmnopqrstuvwxyz".chars {
    outcomes = ["{letter}", "{letter}".upper_ascii()].map(key => {
      var seat = Seat.at(game, size)
      _ = seat.press(key)
      (seat.session.has_quit(), seat.game)
    })

    is_same = outcomes[0].0 == outcomes[1].0 and is_alike(outcomes[0].1, outcomes[1].1)
    expect (letter, is_same) == (letter, true)
  }
}
