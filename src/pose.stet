// The shapes of the bones, the poses that they take, and where each one sits when they're joined.
import math { tau }
import ./geometry { Point, heading, point }
import ./moves { Move }
import ./skeleton { Bone }

pub const limb_length = 4.0
const nod_depth = 1.4

// How far a bone reaches from its middle, across and up or down.
pub table extent(bone: Bone) -> Point {
  :skull  => point(3.0, 2.5)
  :ribs   => point(3.0, 3.0)
  :pelvis => point(2.0, 1.0)
  else    => point(1.0, 1.5)
}

// The angles of a limb's two bones, in radians. 0 hangs down, and more swings away from the body.
pub data Limb { upper: F64 = 0.0, lower: F64 = 0.0 }

pub fn limb(upper: F64, lower: F64) -> Limb { Limb { upper, lower } }

pub data Pose {
  // These shift the skull, the ribs and the pelvis from where they rest.
  head: Point = Point {},
  chest: Point = Point {},
  hips: Point = Point {},
  left_arm: Limb = Limb { upper: 0.4, lower: 0.0 },
  right_arm: Limb = Limb { upper: 0.4, lower: 0.0 },
  left_leg: Limb = Limb {},
  right_leg: Limb = Limb {},
}

pub fn marching(seconds: F64) -> Pose {
  beat = (seconds * 9.0).sin()
  left_lift = max(beat, 0.0)
  right_lift = max(-beat, 0.0)
  Pose {
    left_arm: limb(0.3, 0.5 * right_lift),
    right_arm: limb(0.3, 0.5 * left_lift),
    left_leg: limb(0.7 * left_lift, -0.5 * left_lift),
    right_leg: limb(0.7 * right_lift, -0.5 * right_lift),
  }
}

pub fn curtain_call(is_cheered: Bool, seconds: F64) -> Pose {
  if not is_cheered {
    return Pose { head: point(-1.0, 2.0), chest: point(0.0, 1.0) }
  }

  arm = limb(2.0, 2.7 + 0.4 * (seconds * 5.0).sin())
  Pose { left_arm: arm, right_arm: arm }
}

// Trips whoever holds this pose. `left` is how much of the stumble is left, from 1 down to 0.
pub fn stumbling(held: Pose, left: F64) -> Pose {
  // It pitches sideways and not just down, since a bare skull has no room to fall.
  lurch = min(2.0 * left, 1.0)
  flail = (left * 12.0).sin()
  Pose {
    ..held,
    head: held.head.plus(point(7.0, 2.0).times(lurch)),
    chest: held.chest.plus(point(4.0, 1.0).times(lurch)),
    hips: held.hips.plus(point(1.0, 0.0).times(lurch)),
    left_arm: limb(2.0 + 0.5 * flail, 2.0 - flail),
    right_arm: limb(1.0 - 0.5 * flail, 1.0 + flail),
    left_leg: limb(1.1 * lurch, 1.8 * lurch),
  }
}

pub const tucked = Pose {
  left_arm: Limb { upper: 1.2, lower: 2.4 },
  right_arm: Limb { upper: 1.2, lower: 2.4 },
  left_leg: Limb { upper: 0.9, lower: -0.6 },
  right_leg: Limb { upper: 0.9, lower: -0.6 },
}

// Returns the pose of a dance move. `progress` runs from 0 to 1, over the move's two beats.
pub fn dancing(move: Move, progress: F64, is_bare_skull: Bool) -> Pose {
  held = choreography(move, progress)

  // A bare skull rests on the boards, so its string lifts it to make room for the nod.
  if is_bare_skull { raised(held, nod_depth) } else { held }
}

// Both sides are posed, since either may be missing.
fn choreography(move: Move, progress: F64) -> Pose {
  beat = (progress * 2.0 * tau).sin()
  shiver = (progress * 6.0 * tau).sin()
  lift = beat.abs()
  left = max(beat, 0.0)
  right = max(-beat, 0.0)
  akimbo = limb(0.9, -0.7)
  match move {
    :nod => Pose { head: point(beat * 1.4, lift * nod_depth) }
    :rattle => with_arms(Pose { chest: point(shiver * 1.4, 0.0) }, limb(0.7, 0.5 * shiver))
    :sway => {
      hips = point(beat * 2.4, 0.0)
      legs = Pose {
        hips,
        left_leg: limb(0.3 * beat, 0.3 * beat),
        right_leg: limb(-0.3 * beat, -0.3 * beat),
      }

      with_arms(legs, akimbo)
    }
    :shrug => with_arms(Pose { head: point(0.0, lift * 1.6) }, limb(0.4 + lift, 2.2 * lift))
    :wave => Pose {
      left_arm: limb(1.9 + 0.3 * beat, 2.6 + 0.8 * beat),
      right_arm: limb(1.9 - 0.3 * beat, 2.6 - 0.8 * beat),
    }
    :knock => {
      knees = limb(0.3 + 0.6 * shiver, -0.6 * shiver)
      with_arms(Pose { left_leg: knees, right_leg: knees }, limb(0.6, -0.9))
    }
    :kick => {
      legs = Pose {
        left_leg: limb(1.3 * left, 1.6 * left),
        right_leg: limb(1.3 * right, 1.6 * right),
      }

      with_arms(legs, limb(1.4, 1.6))
    }
    :jazz_hands => {
      legs = Pose { left_leg: limb(0.4, 0.3), right_leg: limb(0.4, 0.3) }
      with_arms(legs, limb(1.0 + lift, 2.2 + 0.6 * shiver))
    }
    :can_can => {
      legs = Pose {
        left_leg: limb(1.9 * left, 2.6 * left),
        right_leg: limb(1.9 * right, 2.6 * right),
      }

      raised(with_arms(legs, akimbo), 3.0 * lift)
    }
    :macabre => {
      // It leaps into the splits, and its skull flies off its neck.
      arc = (progress * tau / 2.0).sin()
      splits = limb(1.6 * arc, 1.6 * arc)
      legs = Pose { head: point(2.0 * beat, -5.0 * arc), left_leg: splits, right_leg: splits }
      raised(with_arms(legs, limb(2.4 * arc, progress * 2.0 * tau)), 8.0 * arc)
    }
  }
}

fn with_arms(held: Pose, arm: Limb) -> Pose { Pose { ..held, left_arm: arm, right_arm: arm } }

fn raised(held: Pose, height: F64) -> Pose {
  up = point(0.0, -height)
  Pose { ..held, head: held.head.plus(up), chest: held.chest.plus(up), hips: held.hips.plus(up) }
}

// A bone's middle, and the way that it points.
pub data Placement { center: Point, angle: F64 = 0.0 }

// Returns the bone's place, measured from where the skull rests.
pub fn Pose.place(self, bone: Bone) -> Placement {
  chest = @chest.plus(point(0.0, 6.0))
  hips = @hips.plus(point(0.0, 11.0))
  left_shoulder = chest.plus(point(-4.0, -2.5))
  right_shoulder = chest.plus(point(4.0, -2.5))
  left_hip = hips.plus(point(-2.0, 0.5))
  right_hip = hips.plus(point(2.0, 0.5))
  match bone {
    :skull => Placement { center: @head }
    :ribs => Placement { center: chest }
    :pelvis => Placement { center: hips }
    :left_arm => @left_arm.mirrored().upper_bone(left_shoulder)
    :left_hand => @left_arm.mirrored().lower_bone(left_shoulder)
    :right_arm => @right_arm.upper_bone(right_shoulder)
    :right_hand => @right_arm.lower_bone(right_shoulder)
    :left_thigh => @left_leg.mirrored().upper_bone(left_hip)
    :left_shin => @left_leg.mirrored().lower_bone(left_hip)
    :right_thigh => @right_leg.upper_bone(right_hip)
    :right_shin => @right_leg.lower_bone(right_hip)
  }
}

fn Limb.mirrored(self) -> Limb { limb(-@upper, -@lower) }

fn Limb.upper_bone(self, joint: Point) -> Placement { bone_from(joint, @upper) }

fn Limb.lower_bone(self, joint: Point) -> Placement {
  bone_from(joint.plus(heading(@upper).times(limb_length)), @lower)
}

fn bone_from(joint: Point, angle: F64) -> Placement {
  Placement { center: joint.plus(heading(angle).times(limb_length / 2.0)), angle }
}

test "at rest, the left side mirrors the right" {
  (left, right) = each((Bone.left_hand, Bone.right_hand), (Bone.left_shin, Bone.right_shin))
  center = Pose {}.place(right).center
  expect center.x > 0.0 and Pose {}.place(left).center == point(-center.x, center.y)
}

test "a raised arm carries its hand" {
  pose = Pose { right_arm: limb(3.0, 3.0) }
  expect pose.place(:right_hand).center.y < pose.place(:right_arm).center.y
}
