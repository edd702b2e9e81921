import math
import ./dance { Dance }
import ./screen { Hue, Screen, painted }

const control_bar_y = 1

// Draws the puppet with just this bone on the stage, in the middle.
fn showing(take puppet: Puppet, bone: Bone) -> Screen {
  for other in Bone.all {
    puppet.body(other).at = point(if other == bone { 40.0 } else { -20.0 }, 20.0)
  }

  painted((edit canvas) => paint_puppet(edit canvas, puppet))
}

// The bone is all in one hue, apart from the skull's dark eyes and teeth, and fills its own box.
fn expect_bone(seen: Screen, bone: Bone, hue: Hue) {
  drawn = seen.solid().filter(((_, y)) => y != control_bar_y)
  expect drawn.size >= 3  // A slanting limb is the smallest.
  expect drawn.count(((x, y)) => seen.pixel(x, y) != hue) == if bone is :skull { 7 } else { 0 }
  expect drawn.all(((x, y)) => {
    F64((x - 40).abs()) <= extent(bone).x + 1.0 and F64((y - 20).abs()) <= extent(bone).y + 1.0
  })
}

test "an attached bone is white" {
  bone = each(Bone.all)
  expect_bone(showing(Puppet.new(), bone), bone, :white)
}

test "a bone is blue if it dangles, red if it's snagged, and gray with nothing to rejoin" {
  bone = each(Bone.all[1..])
  var puppet = Puppet.new()
  puppet.toggle()
  expect_bone(showing(puppet, bone), bone, :blue)

  expect puppet.snag(:ribs)
  if bone is not :ribs { expect_bone(showing(puppet, bone), bone, :gray) }

  _ = puppet.snag(bone)
  expect_bone(showing(puppet, bone), bone, :red)
}

test "a dangling bone has a string, and a snagged one has none" {
  bone = each(Bone.all[1..])
  var puppet = Puppet.new()
  puppet.toggle()
  is_snagged = each(false, true)
  if is_snagged { expect puppet.snag(bone) }

  // The other strings lead off to the left, so only this bone's could pass just above it.
  seen = showing(puppet, bone)
  expect List.filled_by(12, at => seen.has_thread(30 + at, 14)).has(true) == not is_snagged
}

test "the free bones are painted without strings, the control bar or a snagged bone" {
  var puppet = Puppet.new()
  puppet.toggle()
  for bone in Bone.all { _ = puppet.snag(bone) }
  puppet.body(:skull).at = point(40.0, 20.0)
  seen = painted((edit canvas) => paint_free_bones(edit canvas, puppet))
  expect_bone(seen, :skull, :white)
  for x in 0..geometry.stage_width {
    expect seen.pixel(x, control_bar_y) is none and not seen.has_thread(x, 10)
  }
}

test "a bone on a ribbon is green, and an empty ribbon isn't drawn" {
  bone = each(Bone.all[1..])
  ribbons = [Ribbon { end: point(10.0, 10.0) }, Ribbon { end: point(40.0, 20.0), bone }]
  expect_bone(painted((edit canvas) => paint_ribbons(edit canvas, ribbons)), bone, :green)
}

test "at any angle, a bone is drawn no further below its middle than the boards allow for" {
  bone = each(Bone.all)
  depth = if bone is :skull { 2.0 } else { extent(bone).y }
  at = Placement { center: point(40.0, 20.0 - depth), angle: F64(each(0..32)) * math.tau / 32.0 }
  drawn = painted((edit canvas) => paint_bone(edit canvas, bone, at, 231, 231)).solid()
  expect not drawn.is_empty() and drawn.all(((_, y)) => y <= 20)
}

test "a limb is drawn at its angle" {
  var puppet = Puppet.new()
  puppet.body(:left_arm).angle = math.pi / 2.0
  drawn = showing(puppet, :left_arm).solid().filter(((_, y)) => y != control_bar_y)
  expect drawn == [(39, 20), (40, 20), (41, 20), (42, 20)]
}

// Returns a skull that has come to rest without its ribcage, or any of these bones.
fn bare_skull(lost: [Bone]) -> Puppet {
  var held = Puppet.new()
  held.toggle()
  for bone in lost + [Bone.ribs] { _ = held.snag(bone) }
  held.toggle()
  for _ in 0..2 * puppet.ticks_per_second { held.swing() }
  held
}

fn expect_whole_skull(seen: Screen, center: geometry.Point) {
  alone = painted((edit canvas) => paint_bone(edit canvas, :skull, Placement { center }, 231, 231))
  expect alone.solid().size == 36
  expect alone.solid().filter(((x, y)) => seen.color(x, y) != alone.color(x, y)) == []
}

test "a pelvis with nothing to rejoin doesn't hide the jaw of a skull that nods" {
  var dancer = bare_skull([]), dance = Dance.of(dancer.skeleton, :churchyard, 1)
  while not dance.is_over() {
    dance.tick()
    dancer.perform(dance.pose())
    seen = painted((edit canvas) => paint_puppet(edit canvas, dancer))
    expect_whole_skull(seen, dancer.body(:skull).at)
  }
}

test "no bone hides a bare skull, wherever it lies, on the stage or in front of a card" (
  lost: List<Bone>,
) {
  var held = bare_skull(lost)
  center = held.body(:skull).at
  for bone in Bone.all { held.body(bone).at = center }
  expect_whole_skull(painted((edit canvas) => paint_puppet(edit canvas, held)), center)
  expect_whole_skull(painted((edit canvas) => paint_free_bones(edit canvas, held)), center)
}
