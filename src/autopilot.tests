// A stand-in for a good player. It sees only what's on the screen, and presses five keys a second.
import random
import ./cues
import ./game { Game }
import ./geometry { floor_y, stage_width }
import ./presses { Press }
import ./puppet { Direction, highest_aim, step, ticks_per_second }
import ./scenery { Flat, Hook }
import ./stage { Stage }

const ticks_per_key = 6
const longest_act = 90 * ticks_per_second

fn next_press(stage: Stage) -> Press? {
  if stage.ticks % ticks_per_key != 0 { return none }
  held = stage.puppet
  tail = held.aim.x - if held.grip is :wide { 23.0 } else { 12.0 }
  xs = stage.scenery.flats.map(flat => flat.x) + stage.scenery.hooks.map(hook => hook.x)
  nearest = xs.filter(x => tail < x < F64(stage_width)).min_by(x => x) else return draw_in(stage)
  flat = stage.scenery.flats.first_where(flat => tail < flat.x < nearest + 16.0)
  hooks = stage.scenery.hooks.filter(hook => tail < hook.x < nearest + 16.0)

  if flat is some(stone) and stone.material is :gravestone {
    seconds_away = (stone.x - held.aim.x) / stage.speed
    is_time = 0.4 < seconds_away < 0.85 and held.is_standing()
    return draw_in(stage) else if is_time { :steer(:up) } else { none }
  }

  height = safe_height(flat, hooks, held.aim.y) else return draw_in(stage)
  if held.grip is :drawn_in { return :toggle }
  if height < held.aim.y { :steer(:up) } else if height > held.aim.y { :steer(:down) } else { none }
}

fn draw_in(stage: Stage) -> Press? {
  if stage.puppet.grip is :wide { :toggle } else { none }
}

// Returns the height at which to pass scattered, or none if it's better to walk.
fn safe_height(flat: Flat?, hooks: [Hook], now: F64) -> F64? {
  if flat is some(arch) and arch.gap_bottom >= floor_y { return none }
  if flat is none and (hooks.size > 2 or hooks.any(hook => hook.bob == 0.0)) { return none }
  wanted = if flat is some(wall) { (wall.gap_top + wall.gap_bottom) / 2.0 } else { now }
  heights = List.filled_by(7, at => highest_aim + step * F64(at))
  clear = heights.filter(y => hooks.all(hook => (hook.y - y).abs() > 7.0 + hook.bob))
  clear.min_by(y => (y - wanted).abs())
}

pub fn fly(edit stage: Stage) {
  while not stage.has_rolled_by() {
    if next_press(stage) is some(press) { press.on_stage(edit stage) }
    stage.tick()
  }
}

// Plays from the playbill to the verdict.
pub fn play_well(edit game: Game) {
  play_to_dance(edit game)
  for _ in 0..longest_act {
    game.tick()
    if game.phase is :verdict(_) { return }
  }

  panic("the dance didn't end")
}

// To miss the last flat, it draws the strings in and walks into it.
pub fn play_to_dance(
  edit game: Game,
  misses_last_flat: Bool = false,
  ends_far_right: Bool = false,
) {
  game.proceed()
  for _ in 0..longest_act {
    if ends_far_right and game.stage.scenery.flats.all(flat => flat.x < 0.0) { game.steer(:right) }
    is_careless = misses_last_flat
      and game.stage.news is none
      and game.stage.scenery.flats.all(flat => flat.x < 60.0)
    chosen = if is_careless { draw_in(game.stage) } else { next_press(game.stage) }
    if chosen is some(press) { press.on_game(edit game) }
    game.tick()
    if game.phase is :dancing(_) { return }
  }

  panic("the act didn't end")
}

// Returns the beat and the arrow of the cue that's at the puppet's mark.
pub fn cue_on_mark(game: Game) -> (Int, Direction)? {
  :dancing(dance) = game.phase else return none
  for beat, cue in dance.cues {
    if dance.column(beat) == puppet.mark_column { return (beat, cue.arrow) }
  }

  none
}

// Dances until this beat is about to begin, and hits every cue before it but those that it skips.
pub fn dance_until(edit game: Game, end: Int, skipped: [Int] = []) {
  while game.phase is :dancing(dance) and dance.column(end) > cues.cue_column(0) {
    if cue_on_mark(game) is some((beat, arrow)) and not skipped.has(beat) { game.steer(arrow) }
    game.tick()
  }
}

// Leaves the strings wide until all of the scenery has gone by.
pub fn drift(edit game: Game) {
  game.toggle()
  game.proceed()
  while not game.stage.has_rolled_by() { game.tick() }
}

// Drifts through the run and then draws the strings in, which leaves a bare skull to dance.
pub fn drift_to_dance(edit game: Game) {
  drift(edit game)
  game.toggle()
  while game.phase is :rolling { game.tick() }
}

// Presses keys at random on the playbill, in the run and in the dance, and then watches the
// verdict. It calls `check` after every tick.
pub fn fumble_to_verdict(edit game: Game, seed: u64, check: fn(Game)) {
  var rng = random.new(seed), ticks_of_verdict = 0
  for tick in 0..longest_act {
    if tick == 3 * ticks_per_second { game.proceed() }
    if game.phase is :dancing(_) {
      if rng.below(20) == 0 { game.steer(Direction.all[rng.below(Direction.all.size)]) }
    } else if game.stage.has_rolled_by() {
      if game.stage.puppet.grip is :wide { game.toggle() }
    } else if tick % ticks_per_key == 0 {
      // An arrow comes in a run, as if held.
      match Direction.all.get(rng.below(Direction.all.size + 1)) {
        some(direction) => for _ in 0..=rng.below(8) { game.steer(direction) }
        none => game.toggle()
      }
    }

    game.tick()
    check(game)
    if game.phase is :verdict(_) { ticks_of_verdict += 1 }
    if ticks_of_verdict == ticks_per_second { return }
  }

  panic("there was no verdict")
}
