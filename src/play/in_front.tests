// The bones stand in front of the cards.
import extra/tui { Frame }
import ../autopilot { fumble_to_verdict, play_to_dance }
import ../dance { count_in_ticks, ticks_per_move }
import ../game { Game }
import ../geometry { point }
import ../layout { stage_top }
import ../paint_bones { paint_puppet }
import ../puppet { ticks_per_second }
import ../screen { Screen, painted }
import ../skeleton { Bone }
import ../view { Seat, card_text, frame_of, left_arrow, right_arrow, stage_cells }

// Returns the pixels of attached and dangling bones that the frame doesn't show in their own color.
fn hidden_pixels(frame: Frame, game: Game) -> List<(Int, Int)> {
  var held = copy game.stage.puppet
  for bone in Bone.all {
    if held.skeleton.state(bone) is :snagged { held.body(bone).at.x = -20.0 }
  }

  alone = painted((edit canvas) => paint_puppet(edit canvas, held))
  seen = Screen.of(frame, stage_top, [])
  alone.solid().filter(((x, y)) => seen.color(x, y) != alone.color(x, y))
}

fn Seat.hidden(edit self) -> List<(Int, Int)> { hidden_pixels(@frame(), @game) }

test "a puppet that walks right stands in front of the playbill, joined or scattered" {
  var seat = Seat()
  playbill = card_text(seat.screen())
  _ = seat.press(right_arrow.repeat(8))
  _ = seat.tick_by_timer(ticks_per_second)
  expect seat.skull().distance(point(56.0, 20.0)) < 0.1 and seat.hidden() == []
  expect Bone.all[1..].all(bone => seat.game.stage.state(bone) is :attached)
  expect seat.hue_at(seat.skull().plus(point(0.0, -2.0))) == :white

  _ = seat.press(" ")
  _ = seat.tick_by_timer(ticks_per_second)
  expect seat.hidden() == []
  for bone in Bone.all[1..] {
    // The pelvis has a hole at its middle.
    at = seat.game.stage.puppet.body(bone).at
    expect seat.hue_at(if bone is :pelvis { at.plus(point(1.0, 0.0)) } else { at }) == :blue
  }

  _ = seat.press(" " + left_arrow.repeat(8))
  expect card_text(seat.tick_by_timer(ticks_per_second)) == playbill
}

test "a dance that begins at the far right is in front of the tally, and then clear of it" {
  var seat = Seat(), on_mark = Seat()
  play_to_dance(edit seat.game, ends_far_right: true)
  play_to_dance(edit on_mark.game)
  expect seat.skull().x > 55.0 and seat.game.stage.puppet.skeleton.is_whole()
  for _ in 0..count_in_ticks + ticks_per_move {
    expect seat.hidden() == []
    seat.game.tick()
    on_mark.game.tick()
  }

  expect card_text(seat.screen()) == card_text(on_mark.screen())
  expect seat.screen().contains("│ Nod                          2 │")
}

test "no verdict hides a bone of a puppet that skipped its dance at the far right" {
  var game = Game.new(1)
  play_to_dance(edit game, misses_last_flat: each(false, true), ends_far_right: true)
  game.proceed()
  for _ in 0..ticks_per_second {
    expect game.phase is :verdict(_) and hidden_pixels(frame_of(game), game) == []
    game.tick()
  }
}

test "however it's played, no card hides a bone, and a pause hides nothing" (seed: u64) {
  var game = Game.new(seed), ticks = 0
  fumble_to_verdict(edit game, seed, now => {
    // Frames are slow to read back, so this looks at a sample of them.
    ticks += 1
    if now.phase is not :rolling and ticks % 8 == 0 {
      expect hidden_pixels(frame_of(now), now) == []
    }

    if now.phase is :rolling | :dancing(_) and ticks % 200 == 0 {
      var paused = copy now
      paused.pause()
      expect stage_cells(frame_of(paused)) == stage_cells(frame_of(now))
    }
  })
}
