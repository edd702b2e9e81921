// Draws the marionette.
import ./geometry { heading, nearest, point }
import ./picture { Ink, Picture }
import ./pose { Placement, extent }
import ./puppet { Puppet, spread_offset }
import ./scenery { Ribbon }
import ./skeleton { Bone }

const socket_ink: Ink = 16
const string_ink: Ink = 241
const bar_ink: Ink = 137
const ribbon_ink: Ink = 120
const ribbon_shade: Ink = 77

const skull_sprite = [".#####.", "#######", "#oo#oo#", "###o###", ".#####.", ".#o#o#."]
const ribs_sprite = ["...#...", "#######", "...#...", ".#####.", "...#...", "..###..", "...#..."]
const pelvis_sprite = ["#####", "##.##"]

pub fn paint_puppet(edit picture: Picture, puppet: Puppet) {
  paint_strings(edit picture, puppet)
  for bone in back_to_front(puppet) { paint_body(edit picture, puppet, bone) }
}

// Paints just the attached and dangling bones, without their strings.
pub fn paint_free_bones(edit picture: Picture, puppet: Puppet) {
  for bone in back_to_front(puppet) {
    if puppet.skeleton.state(bone) is not :snagged { paint_body(edit picture, puppet, bone) }
  }
}

// A bare skull rests among the bones that can't rejoin it, and goes in front of them.
fn back_to_front(puppet: Puppet) -> List<Bone> {
  is_bare_skull = puppet.skeleton.state(:ribs) is :snagged
  Bone.all.sorted_by(bone => is_bare_skull and bone is :skull)
}

fn paint_body(edit picture: Picture, puppet: Puppet, bone: Bone) {
  body = puppet.body(bone)
  (ink, shade) = inks(puppet, bone)
  paint_bone(edit picture, bone, Placement { center: body.at, angle: body.angle }, ink, shade)
}

// This goes over the puppet, to paint the bones that can be won back in the ribbons' color.
pub fn paint_ribbons(edit picture: Picture, ribbons: [Ribbon]) {
  for ribbon in ribbons {
    bone = ribbon.bone else continue
    picture.thread(point(ribbon.end.x, 0.0), ribbon.end, ribbon_shade)
    paint_bone(edit picture, bone, Placement { center: ribbon.end }, ribbon_ink, ribbon_shade)
  }
}

// A bone's color tells its state. One that dangles is grayed if it has nothing to rejoin.
fn inks(puppet: Puppet, bone: Bone) -> (Ink, Ink) {
  match puppet.skeleton.state(bone) {
    :attached => (231, 187)
    :dangling => if puppet.skeleton.can_gather(bone) { (159, 116) } else { (103, 60) }
    :snagged => (203, 167)
  }
}

fn paint_strings(edit picture: Picture, puppet: Puppet) {
  width = if puppet.grip is :wide { 1.0 } else { 0.35 }
  for x in nearest(-19.0 * width)..=nearest(17.0 * width) {
    picture.pixel(nearest(puppet.aim.x) + x, 1, bar_ink)
  }

  for bone in Bone.all {
    // The strings of joined bones go slack, apart from those that carry the puppet.
    is_taut = match puppet.skeleton.state(bone) {
      :attached => bone is :skull | :left_hand | :right_hand
      :dangling => true
      :snagged => false
    }

    if not is_taut { continue }
    peg = point(puppet.aim.x + spread_offset(bone).x * width, 0.0)
    picture.thread(peg, puppet.body(bone).at.minus(point(0.0, extent(bone).y)), string_ink)
  }
}

// `shade` is for the upper bone of a limb, so that the elbows and knees show.
fn paint_bone(edit picture: Picture, bone: Bone, at: Placement, ink: Ink, shade: Ink) {
  along = heading(at.angle)
  across = point(along.y, -along.x)
  tip = at.center.plus(along.times(1.5))
  match bone {
    :skull => picture.stamp(at.center, skull_sprite, ink, socket_ink)
    :ribs => picture.stamp(at.center, ribs_sprite, ink, ink)
    :pelvis => picture.stamp(at.center, pelvis_sprite, ink, ink)
    :left_arm | :right_arm | :left_thigh | :right_thigh => paint_shaft(edit picture, at, shade)
    :left_hand | :right_hand => {
      for side in [-1.0, 1.0] { picture.plot(tip.plus(across.times(side)), shade) }
      paint_shaft(edit picture, at, ink)
    }
    :left_shin | :right_shin => {
      picture.plot(tip.plus(across.times(if bone is :left_shin { -1.0 } else { 1.0 })), ink)
      paint_shaft(edit picture, at, ink)
    }
  }
}

fn paint_shaft(edit picture: Picture, at: Placement, ink: Ink) {
  for reach in [-1.5, -0.5, 0.5, 1.5] {
    picture.plot(at.center.plus(heading(at.angle).times(reach)), ink)
  }
}
