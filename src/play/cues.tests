// The cues and their light, and the arrows that answer them.
import ../acts { Act }
import ../cues { ticks_per_beat }
import ../dance { count_in_ticks, ticks_per_move }
import ../geometry { point, stage_width }
import ../puppet { ticks_per_second }
import ../screen { Hue, hue }
import ../view { Seat, is_arrow, is_in_light, keys_under, seat_at_dance }

test "the light lies under the puppet's mark, and narrows from act to act" {
  (act, width) =
    each((Act.churchyard, 12), (Act.crypt, 10), (Act.library, 8), (Act.ship, 8), (Act.belfry, 6))

  var seat = seat_at_dance(act)
  expect seat.skull().distance(point(24.0, 20.0)) < 0.1
  for column, cell in seat.board_cells() {
    expect is_in_light(cell) == (24 - width / 2 <= column < 24 + width / 2)
    expect (cell.glyph == '░') == is_in_light(cell)
  }
}

test "left alone, twenty cues slide through the light in twelve seconds, and each turns to ✗" {
  var seat = seat_at_dance(), entered = 0, left = 0
  seat.tick_directly(2 * ticks_per_second)
  var before = seat.board_cells()
  for _ in 1..12 * ticks_per_second {
    seat.game.tick()
    now = seat.board_cells()
    for column in 0..stage_width - 1 {
      (cell, was) = (now[column], before[column + 1])
      if is_arrow(was) and is_in_light(was) and not is_in_light(cell) {
        expect cell.glyph == '✗' and hue(cell.style.color) is :red
        left += 1
      } else if is_arrow(was) or was.glyph == '✗' {
        expect cell.glyph == was.glyph and cell.glyph is '←' | '→' | '✗'
        if is_in_light(cell) and not is_in_light(was) { entered += 1 }
      } else {
        expect not is_arrow(cell) and cell.glyph != '✗'
      }
    }

    before = now
  }

  expect entered == 20 and left == 20
  screen = seat.tick_by_timer(1)
  expect screen.contains("│ Coins                      100 │") and screen.contains("Takings 100\n")
  expect not seat.board_cells().any(cell => is_in_light(cell) or cell.glyph == '✗')
}

test "an arrow or its letter turns the cue into a green ✓ or a red ✗ at once, which slides on" {
  var start = seat_at_dance(:crypt), seen = Set<Char>()
  expect start.screen().contains("←→↑↓ dance   p pause   Enter skip   r restart   q quit")
  start.tick_directly(count_in_ticks + 8)
  while start.lit_cue() is some((column, cue)) {
    if not seen.has(cue.glyph) {
      for arrow in "←→↑↓".chars {
        (glyph, color) = if arrow == cue.glyph { ('✓', Hue.green) } else { ('✗', Hue.red) }
        for key in keys_under(arrow) {
          var seat = Seat.at(start.game)
          _ = seat.press(key)
          for slid in [0, 10] {
            seat.tick_directly(slid)
            cell = seat.board_cells()[column - slid]
            expect cell.glyph == glyph and hue(cell.style.color) == color
          }
        }
      }
    }

    _ = seen.add(cue.glyph)
    start.tick_directly(ticks_per_beat)
  }

  expect seen.size == 4
}

test "a cue can be hit just while it's seen in the light" {
  var seat = seat_at_dance(each(Act.all))
  seat.tick_directly(count_in_ticks - 2)
  for _ in 0..2 * ticks_per_move {
    lit = seat.lit_cue().map(((_, cell)) => cell.glyph)
    for arrow in "←→↑↓".chars {
      var other = Seat.at(seat.game)
      expect other.press(keys_under(arrow)[0]).contains("✓") == (lit == arrow)
    }

    seat.game.tick()
  }
}
