import ./autopilot { fly }
import ./skeleton { Bone }

fn lost(played: Stage) -> List<Bone> {
  Bone.all.filter(bone => played.puppet.skeleton.state(bone) is :snagged)
}

test "every act can be played without a mishap" {
  set_time_limit(120s)
  var played = each(Act.all).stage(u64(each(0..20)))
  fly(edit played)
  expect played.news is none
}

test "most gaps are too small for the whole skeleton" {
  flats = each(Act.all).stage(1).scenery.flats
  narrow = flats.count(flat => flat.gap_bottom - flat.gap_top < 22.0)
  expect 2 * narrow > flats.size
}

test "a player who never steers loses most of the limbs" {
  var played = each(Act.all).stage(u64(each(0..3)))
  if each(false, true) { played.toggle() }
  while not played.has_rolled_by() { played.tick() }
  expect lost(played).size >= 5
}

test "the seed decides the layout" {
  expect Act.crypt.stage(1).scenery == Act.crypt.stage(1).scenery
  expect Act.crypt.stage(1).scenery != Act.crypt.stage(2).scenery
}

test "the seed changes the heights, and not the pieces or their order" (act: Act, seed: u64) {
  (laid, other) = (act.stage(seed).scenery, act.stage(0).scenery)
  expect laid.flats.map(flat => (flat.x, flat.material, flat.sway))
    == other.flats.map(flat => (flat.x, flat.material, flat.sway))
  expect laid.hooks.map(hook => hook.x) == other.hooks.map(hook => hook.x)
  expect laid.ribbons == other.ribbons
}
