// What the screen shows, and what each key does.
import extra/term_ui as ui
import ./geometry { point }
import ./paint_bones { paint_bone }
import ./picture { Picture }
import ./pose { Placement, Pose }
import ./skeleton { Bone }

pub fn show(pose: Pose) {
  if ui.is_pressed(:char('q')) { ui.quit() }

  var picture = Picture.new((_, _) => 233)
  for bone in Bone.all {
    at = pose.place(bone)
    paint_bone(
      edit picture,
      bone,
      Placement { ..at, center: at.center.plus(point(40.0, 20.0)) },
      231,
      187,
    )
  }

  ui.canvas((edit frame) => picture.put_on(edit frame, 1))
}
