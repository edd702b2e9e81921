// The marionette: how its strings move its bones, and when they snap together.
import ./geometry { Point, floor_y, point }
import ./moves { Jump, best_jump, midair_jump }
import ./pose { Placement, Pose, extent }
import ./skeleton { Bone, Skeleton, bone_count }

pub const ticks_per_second = 30
pub const tick_seconds = 1.0 / F64(ticks_per_second)

// Each key moves the control bar by one step, and it holds the skull within these bounds.
pub const step = 4.0
pub const highest_aim = 8.0
pub const lowest_aim = 32.0
const leftmost_aim = 20.0
const rightmost_aim = 56.0

// The puppet starts on its mark, and goes back to it to dance.
pub const mark_column = 24
const home_x = F64(mark_column)

// However fast it flies, the skull stops at the top of the stage and at the boards.
const ceiling_y = 4.0
const grounded_y = floor_y - extent(:skull).y.floor()

const gravity = 53.0
const rising_speed = 60.0

// Any faster, and a bone could pass through a piece of scenery between two ticks.
const top_speed = 90.0

// A joint snaps shut when its bone is this near to its place.
const snap_reach = 2.5

const ticks_per_stumble = 12

pub type Grip = wide | drawn_in

pub data Body { at: Point, velocity: Point = Point {}, angle: F64 = 0.0, spin: F64 = 0.0 }

pub type Puppet {
  pub readonly skeleton: Skeleton,
  pub bodies: [Body; bone_count],
  pub readonly grip: Grip = :drawn_in,
  // Where the control bar holds the skull. Its height only counts while the strings are wide.
  pub readonly aim: Point,
  has_jumped_in_midair: Bool = false,
  // How many more ticks it will stumble for, whatever it performs.
  pub readonly stumble_ticks: Size = 0,
  pub readonly seconds: F64 = 0.0,
}
  // Only the skull is attached while the strings are wide.
  claim if @grip is :wide {
    every bone: Bone { (@skeleton.state(bone) is :attached) == (bone is :skull) }
  }

// Where each bone hangs while the strings are wide. The bones that matter least are on the outside.
pub table spread_offset(bone: Bone) -> Point {
  :skull       => point(0.0, 0.0)
  :ribs        => point(-8.0, 0.0)
  :pelvis      => point(7.0, 3.0)
  :left_arm    => point(-14.0, -3.0)
  :left_thigh  => point(-13.0, 3.0)
  :left_hand   => point(-18.0, -3.0)
  :left_shin   => point(-18.0, 3.0)
  :right_arm   => point(9.0, -3.0)
  :right_thigh => point(12.0, 3.0)
  :right_hand  => point(14.0, -3.0)
  :right_shin  => point(16.0, 3.0)
}

pub fn Puppet.new() -> Puppet {
  whole = Skeleton.whole()
  aim = point(home_x, standing_y(whole))
  var puppet = Puppet { skeleton: whole, bodies: [Body { at: aim }; bone_count], aim }
  puppet.strike(Pose {})
  puppet
}

pub fn Puppet.body(self, bone: Bone) -> edit Body { @bodies[Int(bone)] }

// Returns whether the bone overlaps the box that reaches this far from `center`.
pub fn Puppet.touches(self, bone: Bone, center: Point, reach: Point) -> Bool {
  apart = @body(bone).at.minus(center)
  apart.x.abs() <= extent(bone).x + reach.x and apart.y.abs() <= extent(bone).y + reach.y
}

// The skull's height when the bones that can be gathered stand on the boards.
fn standing_y(skeleton: Skeleton) -> F64 {
  var lowest = 0.0
  for bone in Bone.all {
    if skeleton.can_gather(bone) {
      lowest = max(lowest, Pose {}.place(bone).center.y + extent(bone).y)
    }
  }

  floor_y - lowest.floor()
}

// Returns the nearest place to `at` where the whole bone is above the boards.
pub fn above_boards(bone: Bone, at: Point) -> Point {
  point(at.x, min(at.y, floor_y - extent(bone).y))
}

// The bone would be drawn into the boards. A skull's jaw is two pixels below its middle.
spec fn is_sunk(bone: Bone, y: F64) -> Bool {
  y > floor_y - if bone is :skull { 2.0 } else { extent(bone).y }
}

pub fn Puppet.spread(edit self) {
  @grip = :wide
  @skeleton.scatter()

  // The bar stays on a whole step, so that it can always line up with a gap.
  @aim.y = ((@body(:skull).at.y / step).round() * step).clamp(highest_aim, lowest_aim)
}

pub fn Puppet.toggle(edit self) {
  match @grip {
    :wide => @grip = :drawn_in
    :drawn_in => @spread()
  }
}

// Returns whether the bone was dangling, and so could be snagged.
pub fn Puppet.snag(edit self, bone: Bone) -> Bool { @skeleton.snag(bone) }

pub fn Puppet.free(edit self, bone: Bone) { @skeleton.free(bone) }

pub type Direction = left | right | up | down

pub fn Puppet.steer(edit self, direction: Direction) {
  match direction {
    :left => @aim.x = max(@aim.x - step, leftmost_aim)
    :right => @aim.x = min(@aim.x + step, rightmost_aim)
    :up if @grip is :drawn_in => _ = @jump()
    :up => @aim.y = max(@aim.y - step, highest_aim)
    :down => @aim.y = min(@aim.y + step, lowest_aim)
  }
}

pub fn Puppet.is_standing(self) -> Bool { @body(:skull).at.y >= standing_y(@skeleton) }

// Makes the best jump that the connected bones allow, if there is one, and returns it.
fn Puppet.jump(edit self) -> Jump? {
  claim if result is some(made) { made.is_open_to(@skeleton) } else { identical(self, old self) }
  claim if (old self).is_standing() { result == best_jump(@skeleton) }

  // In midair there's only the flap, and it's used up.
  claim if not (old self).is_standing() and result is some(made) {
    made is :flap and not (old @has_jumped_in_midair) and @has_jumped_in_midair
  }

  is_midair = not @is_standing()
  if is_midair and @has_jumped_in_midair { return none }
  jump = try if is_midair { midair_jump(@skeleton) } else { best_jump(@skeleton) }
  launch = -(2.0 * gravity * jump.height).sqrt()

  // A key that's held repeats, and mustn't trade a strong jump for a weak one.
  if is_midair and @body(:skull).velocity.y < launch { return none }
  @body(:skull).velocity.y = launch
  @has_jumped_in_midair = is_midair
  jump
}

fn Puppet.pose(self) -> Pose {
  if @is_standing() { pose.marching(@seconds) } else { pose.tucked }
}

// Returns the place where the bone belongs in this pose.
fn Puppet.socket(self, bone: Bone, held: Pose) -> Placement {
  place = held.place(bone)
  Placement { ..place, center: place.center.minus(held.head).plus(@body(:skull).at) }
}

// Puts the attached bones in this pose, around the skull.
fn Puppet.strike(edit self, held: Pose) {
  claim identical(@body(:skull), (old self).body(:skull))
  claim every bone: Bone {
    if bone is not :skull and @skeleton.has(bone) { not is_sunk(bone, @body(bone).at.y) }
  }

  for bone in Bone.all {
    if bone is :skull or not @skeleton.has(bone) { continue }
    socket = @socket(bone, held)
    at = above_boards(bone, socket.center)
    @body(bone) = Body { at, velocity: @body(:skull).velocity, angle: socket.angle }
  }
}

// Moves the bones on by one tick.
pub fn Puppet.swing(edit self) {
  @seconds += tick_seconds
  @move_skull()
  @follow_skull(@pose())
}

pub fn Puppet.stumble(edit self) { @stumble_ticks = ticks_per_stumble }

// Moves the bones on by one tick of a dance, while the puppet drifts back to its mark.
pub fn Puppet.perform(edit self, intended: Pose) {
  // No pose sinks a bone into the boards. A snagged one takes no part.
  claim every bone: Bone {
    if @skeleton.state(bone) is not :snagged { not is_sunk(bone, @body(bone).at.y) }
  }

  @seconds += tick_seconds
  var held = intended
  if @stumble_ticks > 0 {
    held = pose.stumbling(intended, F64(@stumble_ticks) / F64(ticks_per_stumble))
    @stumble_ticks -= 1
  }

  @aim.x += (home_x - @aim.x).clamp(-1.0, 1.0)
  head = point(@aim.x, standing_y(@skeleton)).plus(held.head)
  @body(:skull) = Body { at: point(head.x, min(head.y, grounded_y)) }
  @follow_skull(held)
}

fn Puppet.follow_skull(edit self, held: Pose) {
  @strike(held)
  for bone in Bone.all {
    if @skeleton.state(bone) is :dangling { @dangle(bone) }
  }
}

fn Puppet.move_skull(edit self) {
  standing = standing_y(@skeleton)
  edit skull = @bodies[Int(Bone.skull)]
  pull = @aim.minus(skull.at).times(110.0).minus(skull.velocity.times(18.0))
  skull.accelerate(if @grip is :wide { pull } else { point(pull.x, gravity) })
  if skull.at.y < ceiling_y { (skull.at.y, skull.velocity.y) = (ceiling_y, 0.0) }
  if skull.at.y > grounded_y { (skull.at.y, skull.velocity.y) = (grounded_y, 0.0) }

  // Drawn in near the boards, it rises to make room for the bones below it.
  if @grip is :drawn_in and skull.at.y >= standing and skull.velocity.y >= 0.0 {
    @has_jumped_in_midair = false
    skull.velocity.y = 0.0
    skull.at.y = max(standing, skull.at.y - rising_speed * tick_seconds)
  }
}

fn Puppet.dangle(edit self, bone: Bone) {
  claim not is_sunk(bone, @body(bone).at.y)
  claim every other: Bone {
    if other != bone { identical(@body(other), (old self).body(other)) }
  }

  target = @resting_place(bone)

  // Wide strings are slacker towards the ends of the bar, so the bones follow it in a wave.
  (stiffness, damping, carried) = match @grip {
    :wide => (80.0 - 1.5 * spread_offset(bone).x.abs(), 10.0, Point {})
    :drawn_in => (130.0, 17.0, @body(:skull).velocity)
  }

  draft = 14.0 * (@seconds * 3.0 + F64(Int(bone)) * 1.9).sin()
  edit body = @body(bone)
  pull = target.minus(body.at).times(stiffness).minus(body.velocity.minus(carried).times(damping))
  body.accelerate(pull)
  body.at = above_boards(bone, body.at)
  body.spin += (draft - 40.0 * body.angle - 3.0 * body.spin - body.velocity.x) * tick_seconds
  body.angle += body.spin * tick_seconds
}

// Returns where the string would bring a dangling bone to rest.
fn Puppet.resting_place(self, bone: Bone) -> Point {
  sway = point((@seconds * 2.6 + F64(Int(bone)) * 1.3).sin(), 0.0)
  if @grip is :wide { return @aim.plus(spread_offset(bone)).plus(sway) }
  socket = @socket(bone, @pose()).center
  if @skeleton.can_gather(bone) { return socket }

  // With nothing to join, it hangs off to one side.
  socket.plus(point(spread_offset(bone).x / 2.5, -1.0)).plus(sway)
}

fn Body.accelerate(edit self, pull: Point) {
  @velocity = @velocity.plus(pull.times(tick_seconds))
  speed = @velocity.distance(Point {})
  if speed > top_speed { @velocity = @velocity.times(top_speed / speed) }
  @at = @at.plus(@velocity.times(tick_seconds))
}

// Moves the body down by this much, or up if it's negative, and stops its rise or fall.
pub fn Body.slide(edit self, down: F64) {
  @at.y += down
  @velocity.y = 0.0
}

// Slides the body after undoing this tick's pull of its string, which is towards the wrong height.
pub fn Body.drag(edit self, down: F64) {
  @at.y -= @velocity.y * tick_seconds
  @slide(down)
}

// Moves the body across, as a wall does, which stops it and sets it spinning.
pub fn Body.push_back(edit self, across: F64) {
  @at.x += across
  @velocity.x = 0.0
  @spin += across
}

// Joins a bone that has come near enough to its place. They join one to a tick, in a ripple.
pub fn Puppet.snap_joint(edit self) {
  // No bone joins while the strings are wide, and none is ever parted or freed by this.
  claim every bone: Bone {
    before = (old @skeleton).state(bone)
    @skeleton.state(bone) == before
      or (@grip is :drawn_in and before is :dangling and @skeleton.has(bone))
  }

  // Only a bone that's near its place joins. If the strings are drawn in and any could, one does.
  claim every bone: Bone {
    if @skeleton.state(bone) != (old @skeleton).state(bone) { (old self).is_near_socket(bone) }
  }

  claim if @grip is :drawn_in and @skeleton == old @skeleton {
    every bone: Bone {
      not (@skeleton.can_rejoin(bone) and (old self).is_near_socket(bone))
    }
  }

  if @grip is :wide { return }
  near = Bone.all.first_where(bone => @skeleton.can_rejoin(bone) and @is_near_socket(bone))
  if near is some(bone) { _ = @skeleton.rejoin(bone) }
}

fn Puppet.is_near_socket(self, bone: Bone) -> Bool {
  @body(bone).at.distance(@socket(bone, @pose()).center) <= snap_reach
}
