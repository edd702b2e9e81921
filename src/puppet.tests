import ./helpers { sunken }

fn Puppet.wait_ticks(edit self, ticks: Int) {
  for _ in 0..ticks {
    @swing()
    @snap_joint()
  }
}

fn Puppet.height(self) -> F64 {
  var top = floor_y, bottom = 0.0
  for bone in Bone.all {
    top = min(top, @body(bone).at.y - extent(bone).y)
    bottom = max(bottom, @body(bone).at.y + extent(bone).y)
  }

  bottom - top
}

fn spread_puppet() -> Puppet {
  var puppet = Puppet.new()
  puppet.toggle()
  puppet.wait_ticks(2 * ticks_per_second)
  puppet
}

test "wide strings part every joint, and make the skeleton less than half as tall" {
  puppet = spread_puppet()
  expect Bone.all.filter(bone => puppet.skeleton.has(bone)) == [:skull]
  expect puppet.height() < 10.0 and Puppet.new().height() > 21.0
}

test "a joint doesn't snap shut until its bone is near" {
  var puppet = spread_puppet()
  puppet.toggle()
  puppet.wait_ticks(1)
  expect not puppet.skeleton.has(:ribs)
}

test "a joint snaps shut from two pixels away, and not from three" {
  (away, is_joined) = each((2.0, true), (3.0, false))
  var puppet = Puppet.new()
  puppet.toggle()
  puppet.toggle()
  puppet.body(:ribs).at.x += away
  puppet.snap_joint()
  expect puppet.skeleton.has(:ribs) == is_joined
}

test "drawing in gathers all that's left within a second" (
  lost: List<Bone>,
  keys: List<Direction>,
) {
  var puppet = spread_puppet()
  for bone in lost.first_items(4) { _ = puppet.snag(bone) }
  for direction in keys {
    puppet.steer(direction)
    puppet.wait_ticks(1)
  }

  puppet.toggle()
  puppet.wait_ticks(ticks_per_second)
  expect puppet.skeleton.is_gathered()
}

test "a skull with no body sinks to the boards" {
  var puppet = spread_puppet()
  expect puppet.snag(:ribs)
  puppet.toggle()
  puppet.wait_ticks(2 * ticks_per_second)
  expect puppet.body(:skull).at.y == floor_y - 2.0
}

test "the bar can't be steered off the stage" {
  var puppet = spread_puppet()
  direction = each(Direction.all)
  for _ in 0..50 { puppet.steer(direction) }
  puppet.wait_ticks(2 * ticks_per_second)
  expect puppet.bodies.all(body => 0.0 < body.at.x < 80.0 and 0.0 < body.at.y < floor_y)
}

test "the bar stops at the ends of its travel" {
  (direction, end) = each(
    (Direction.left, point(20.0, 20.0)),
    (Direction.right, point(56.0, 20.0)),
    (Direction.up, point(24.0, 8.0)),
    (Direction.down, point(24.0, 32.0)),
  )

  var puppet = spread_puppet()
  for _ in 0..50 { puppet.steer(direction) }
  expect puppet.aim == end
}

fn gathered_without(lost: [Bone]) -> Puppet {
  var puppet = spread_puppet()
  for bone in lost { _ = puppet.snag(bone) }
  puppet.toggle()
  puppet.wait_ticks(2 * ticks_per_second)
  puppet
}

test "a bone with nothing to rejoin hangs well clear of its place, on its own side" {
  (lost, stranded, side) =
    each((Bone.left_arm, Bone.left_hand, -1.0), (Bone.right_thigh, Bone.right_shin, 1.0))

  puppet = gathered_without([lost])
  apart = puppet.body(stranded).at.minus(Puppet.new().body(stranded).at)
  expect 4.0 < side * apart.x < 10.0 and apart.y.abs() < 2.0
}

fn Puppet.dive(edit self, ticks: Int) {
  for _ in 0..3 { @steer(:up) }
  @wait_ticks(ticks_per_second)
  for _ in 0..6 { @steer(:down) }
  @wait_ticks(ticks)
}

test "a bare skull that's drawn in during a dive stops at the boards" {
  var puppet = spread_puppet()
  expect puppet.snag(:ribs)
  puppet.dive(each(1..10))
  puppet.toggle()
  for _ in 0..ticks_per_second {
    puppet.wait_ticks(1)
    expect sunken(puppet) == []
  }
}

test "a bare skull whose strings go wide as it falls stops at the boards" {
  var puppet = spread_puppet()
  expect puppet.snag(:ribs)
  puppet.dive(each(1..10))
  puppet.toggle()
  while puppet.body(:skull).at.y < 36.0 { puppet.wait_ticks(1) }
  puppet.toggle()
  for _ in 0..ticks_per_second {
    puppet.wait_ticks(1)
    expect sunken(puppet) == []
  }
}

test "bones that rejoin while the skull is still rising stay above the boards" {
  var puppet = spread_puppet()
  puppet.dive(ticks_per_second)
  puppet.steer(:up)
  puppet.wait_ticks(each(1..10))
  puppet.toggle()
  for _ in 0..ticks_per_second {
    puppet.wait_ticks(1)
    expect sunken(puppet) == []
  }
}

test "a skeleton that stands on its hands has them above the boards" {
  expect sunken(gathered_without([:pelvis])) == []
}

// Presses Up at each of these ticks, and returns how many pixels the skull rose.
fn rise_without(lost: [Bone], presses: [Int]) -> Int {
  var puppet = gathered_without(lost)
  start = puppet.body(:skull).at.y
  var highest = start
  for tick in 0..3 * ticks_per_second {
    if presses.has(tick) { puppet.steer(:up) }
    puppet.wait_ticks(1)
    highest = min(highest, puppet.body(:skull).at.y)
  }

  expect puppet.is_standing()
  geometry.nearest(start - highest)
}

test "a jump is as high as the legs that are left allow" {
  expect rise_without([], [0]) == 14
  expect rise_without([:left_shin], [0]) == 10
  expect rise_without([:left_thigh, :right_thigh], [0]) == 6
  expect rise_without([:ribs], [0]) == 0
}

test "two hands flap once in midair, and one hand doesn't" {
  expect rise_without([:left_shin], [0, 19]) == 15
  expect rise_without([:left_shin], [0, 19, 32]) == 15
  expect rise_without([:left_shin, :left_hand], [0, 19]) == 10
}

test "landing gives the flap back" {
  var puppet = gathered_without([:left_shin])
  for _ in 0..2 {
    expect puppet.jump() == :hop
    puppet.wait_ticks(19)
    expect puppet.jump() == :flap
    puppet.wait_ticks(2 * ticks_per_second)
  }

  // It also does for a fall that starts by drawing in, high above the boards.
  puppet.toggle()
  for _ in 0..3 { puppet.steer(:up) }
  puppet.wait_ticks(ticks_per_second)
  puppet.toggle()
  while not puppet.skeleton.is_gathered() { puppet.wait_ticks(1) }
  expect not puppet.is_standing() and puppet.jump() == :flap
}

test "scattering doesn't give the flap back" {
  var puppet = Puppet.new()
  expect puppet.jump() == :leap
  puppet.wait_ticks(19)
  expect puppet.jump() == :flap
  puppet.toggle()
  puppet.wait_ticks(ticks_per_second)
  puppet.toggle()
  while not puppet.skeleton.is_gathered() { puppet.wait_ticks(1) }
  expect not puppet.is_standing() and puppet.jump() is none
}

test "pressing again too soon doesn't cut a leap short" { expect rise_without([], [0, 1, 2]) == 14 }

test "a leap and a flap stop at the top of the stage" { expect rise_without([], [0, 22]) == 16 }
