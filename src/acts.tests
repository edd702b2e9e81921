import ./autopilot { fly }
import ./helpers { lost_bones }

test "every act can be played without a mishap" {
  set_time_limit(120s)
  var played = each(Act.all).stage(u64(each(0..20)))
  fly(edit played)
  expect played.news is none
}

test "a layout from any seed can be played without a mishap" (act: Act, seed: u64) {
  var played = act.stage(seed)
  fly(edit played)
  expect played.news is none and played.puppet.skeleton.gathered().is_whole()
}

test "most gaps are too small for the whole skeleton" {
  flats = each(Act.all).stage(1).scenery.flats
  narrow = flats.count(flat => flat.gap_bottom - flat.gap_top < 22.0)
  expect 2 * narrow > flats.size
}

test "a player who never steers loses most of the limbs" {
  var played = each(Act.all).stage(u64(each(0..3)))
  if each(false, true) { played.toggle() }
  while not played.has_rolled_by() { played.tick() }
  expect lost_bones(played).size >= 5
}

test "the seed decides the layout" {
  expect Act.crypt.stage(1).scenery == Act.crypt.stage(1).scenery
  expect Act.crypt.stage(1).scenery != Act.crypt.stage(2).scenery
}

test "the seed changes the heights, and not the pieces or their order" (act: Act, seed: u64) {
  (laid, other) = (act.stage(seed).scenery, act.stage(0).scenery)
  expect laid.flats.map(flat => (flat.x, flat.material, flat.sway))
    == other.flats.map(flat => (flat.x, flat.material, flat.sway))
  expect laid.hooks.map(hook => hook.x) == other.hooks.map(hook => hook.x)
  expect laid.ribbons == other.ribbons
}

fn Act.count(self, kind: Piece) -> Int { running_order(self).count(piece => piece == kind) }

test "an act has the swaying gaps, hooks and gravestones of its running order, and six ribbons" {
  act = each(Act.all)
  laid = act.stage(1).scenery
  expect laid.flats.count(flat => flat.sway > 0.0) == act.count(:swaying)
  expect laid.flats.count(flat => flat.material is :gravestone) == act.count(:grave)
  expect laid.hooks.count(hook => hook.bob > 0.0) == 2 * act.count(:hooks)
  rakes = act.count(:rake) + act.count(:grave)
  expect laid.hooks.count(hook => hook.bob == 0.0)
    == act.count(:baited) + 3 * act.count(:arch) + 4 * rakes
  expect laid.ribbons.size == 6
}

test "an act's scenery starts in the wings, and has all gone by before the dance" {
  played = each(Act.all).stage(1)
  laid = played.scenery
  xs = laid.flats.map(flat => flat.x)
    + laid.hooks.map(hook => hook.x)
    + laid.ribbons.map(ribbon => ribbon.end.x)
  expect xs.all(x => x > F64(stage_width) + 4.0 and x - played.length < -4.0)
}

test "each act is faster than the last, with gaps no wider and a higher target that can be met" {
  act = each(Act.all)
  expect 2 < act.target < 100
  if act.next() is some(next) {
    expect next.speed > act.speed and next.half_gap <= act.half_gap and next.target > act.target
  }
}

test "a baited gap has its hook inside it" {
  var laid = Scenery {}
  each(Act.all).lay(:baited, 90.0, each(12.0, 16.0, 20.0, 24.0, 28.0), edit laid)
  expect laid.flats[0].gap_top < laid.hooks[0].y < laid.flats[0].gap_bottom
}

test "the scenery rolls at the act's speed" {
  act = each(Act.all)
  var played = act.stage(1)
  start = played.scenery.flats[0].x
  for _ in 0..puppet.ticks_per_second { played.tick() }
  expect (start - played.scenery.flats[0].x - act.speed).abs() < 0.001
}
