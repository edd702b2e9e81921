import ./skeleton { Bone, Skeleton }

// Returns the skeleton that's gathered after these bones have been snagged.
pub fn without(lost: [Bone]) -> Skeleton {
  var skeleton = Skeleton.whole()
  skeleton.scatter()
  for bone in lost { _ = skeleton.snag(bone) }
  skeleton.gathered()
}
