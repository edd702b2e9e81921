// Pausing a run or a dance.
import ../autopilot { play_to_dance, play_well }
import ../cues { ticks_per_beat }
import ../dance { count_in_ticks }
import ../puppet { ticks_per_second }
import ../view {
  Seat, boards, intermission, is_arrow, is_in_light, right_arrow, seat_at_dance, stage_cells,
}

test "p pauses the timer's ticks, and goes on again" {
  var seat = Seat()
  _ = seat.press("\r")
  _ = seat.tick_by_timer(3)
  _ = seat.press("p")
  _ = seat.tick_by_timer(3)
  expect seat.game.stage.ticks == 3
  _ = seat.press("p")
  _ = seat.tick_by_timer(3)
  expect seat.game.stage.ticks == 6
}

test "a pause leaves the stage as it was, and is announced on the boards" {
  var seat = Seat()
  _ = seat.press("\r" + right_arrow.repeat(8))
  while seat.game.stage.scenery.flats[0].x > 74.0 { seat.game.tick() }
  before = stage_cells(seat.frame())
  expect boards(seat.press("p")).contains(intermission)
  expect boards(seat.tick_by_timer(5)).contains(intermission)
    and stage_cells(seat.frame()) == before
  expect not seat.press("p").contains("Intermission")
}

test "p pauses a dance, and p or Enter goes on from the same tick without skipping" {
  var seat = Seat()
  play_to_dance(edit seat.game)
  seat.tick_directly(each(10, 100))
  before = seat.frame()
  phase = seat.game.phase
  expect seat.press("p").contains("p or Enter go on   r restart   q quit")
  _ = seat.press(" wasd")
  expect boards(seat.tick_by_timer(5)).contains(intermission)
  expect stage_cells(seat.frame()) == stage_cells(before)
  expect not seat.board_cells().any(cell => is_in_light(cell) or is_arrow(cell))

  _ = seat.press(each("p", "\r"))
  expect seat.frame().runs() == before.runs() and seat.game.phase == phase
  _ = seat.tick_by_timer(1)
  expect seat.game.phase is :dancing(_) and seat.game.phase != phase
}

test "p doesn't pause the playbill or the verdict" {
  var seat = Seat()
  if each(false, true) { play_well(edit seat.game) }
  before = seat.screen()
  expect seat.press("p") == before and not seat.game.is_paused
}

test "a cue waits in the light through a pause, and can be hit afterward" {
  var seat = seat_at_dance()
  seat.tick_directly(count_in_ticks + 8)
  while seat.lit_cue() is some((_, cell)) and cell.glyph != '→' {
    seat.tick_directly(ticks_per_beat)
  }

  before = seat.frame()
  cue = seat.lit_cue()
  _ = seat.press("P" + right_arrow)
  expect boards(seat.tick_by_timer(5 * ticks_per_second)).contains(intermission)
  expect stage_cells(seat.frame()) == stage_cells(before)

  _ = seat.press("\r")
  expect seat.lit_cue() == cue and cue?.1.glyph == '→'
  _ = seat.press("D")
  expect seat.lit_cue()?.1.glyph == '✓'
}
