// Draws the marionette.
import ./geometry { heading, point }
import ./picture { Ink, Picture }
import ./pose { Placement }
import ./skeleton { Bone }

const socket_ink: Ink = 16

const skull_sprite = [".#####.", "#######", "#oo#oo#", "###o###", ".#####.", ".#o#o#."]
const ribs_sprite = ["...#...", "#######", "...#...", ".#####.", "...#...", "..###..", "...#..."]
const pelvis_sprite = ["#####", "##.##"]

// `shade` is for the upper bone of a limb, so that the elbows and knees show.
pub fn paint_bone(edit picture: Picture, bone: Bone, at: Placement, ink: Ink, shade: Ink) {
  along = heading(at.angle)
  across = point(along.y, -along.x)
  tip = at.center.plus(along.times(1.5))
  match bone {
    :skull => picture.stamp(at.center, skull_sprite, ink, socket_ink)
    :ribs => picture.stamp(at.center, ribs_sprite, ink, ink)
    :pelvis => picture.stamp(at.center, pelvis_sprite, ink, ink)
    :left_arm | :right_arm | :left_thigh | :right_thigh => paint_shaft(edit picture, at, shade)
    :left_hand | :right_hand => {
      for side in [-1.0, 1.0] { picture.plot(tip.plus(across.times(side)), shade) }
      paint_shaft(edit picture, at, ink)
    }
    :left_shin | :right_shin => {
      picture.plot(tip.plus(across.times(if bone is :left_shin { -1.0 } else { 1.0 })), ink)
      paint_shaft(edit picture, at, ink)
    }
  }
}

fn paint_shaft(edit picture: Picture, at: Placement, ink: Ink) {
  for reach in [-1.5, -0.5, 0.5, 1.5] {
    picture.plot(at.center.plus(heading(at.angle).times(reach)), ink)
  }
}
