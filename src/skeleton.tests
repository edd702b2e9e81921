type Step = scatter | snag(Bone) | free(Bone) | rejoin(Bone)

fn scattered() -> Skeleton {
  var skeleton = Skeleton.whole()
  skeleton.scatter()
  skeleton
}

fn attached(skeleton: Skeleton) -> List<Bone> { Bone.all.filter(bone => skeleton.has(bone)) }

test "scattering leaves only the skull attached" { expect attached(scattered()) == [:skull] }

test "a hand waits for its arm, and the arm for the ribs" {
  var skeleton = scattered()
  expect not skeleton.rejoin(:left_hand) and not skeleton.rejoin(:left_arm)
  expect skeleton.rejoin(:ribs) and skeleton.rejoin(:right_arm)
  expect not skeleton.rejoin(:left_hand)
  expect skeleton.rejoin(:left_arm) and skeleton.rejoin(:left_hand)
}

test "a snagged thigh strands its shin, and nothing else" {
  var skeleton = scattered()
  expect skeleton.snag(:left_thigh)
  expect Bone.all.filter(bone => not skeleton.can_gather(bone)) == [:left_thigh, :left_shin]
  expect skeleton.state(:left_shin) is :dangling
}

test "an attached bone can't be snagged" {
  var skeleton = Skeleton.whole()
  expect not skeleton.snag(each(Bone.all))
}

test "after any mishaps, one pass from the skull outward gathers all it can" (steps: List<Step>) {
  var skeleton = scattered()
  for step in steps {
    match step {
      :scatter => skeleton.scatter()
      :snag(bone) => _ = skeleton.snag(bone)
      :free(bone) => skeleton.free(bone)
      :rejoin(bone) => _ = skeleton.rejoin(bone)
    }
  }

  expected = Bone.all.filter(bone => skeleton.can_gather(bone))
  for bone in Bone.all { _ = skeleton.rejoin(bone) }
  expect skeleton.is_gathered() and attached(skeleton) == expected
}
