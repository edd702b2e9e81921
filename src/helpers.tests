import ./geometry { floor_y }
import ./pose { extent }
import ./puppet { Puppet }
import ./skeleton { Bone, Skeleton }
import ./stage { Stage }

// Returns the skeleton that's gathered after these bones have been snagged.
pub fn without(lost: [Bone]) -> Skeleton {
  var skeleton = Skeleton.whole()
  skeleton.scatter()
  for bone in lost { _ = skeleton.snag(bone) }
  skeleton.gathered()
}

pub fn lost_bones(stage: Stage) -> List<Bone> {
  Bone.all.filter(bone => stage.state(bone) is :snagged)
}

// Returns the bones that reach past the lower edge of the last pixel above the boards.
pub fn sunken(held: Puppet) -> List<Bone> {
  Bone.all.filter(bone => held.body(bone).at.y + extent(bone).y > floor_y + 0.5)
}
