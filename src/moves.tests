import ./helpers { without }

fn moves_without(lost: [Bone]) -> List<Move> {
  skeleton = without(lost)
  Move.all.filter(move => move.is_open_to(skeleton))
}

test "jumps get lower as the legs go" {
  expect best_jump(without([])) == :leap
  expect best_jump(without([:left_thigh])) == :hop
  expect best_jump(without([:left_thigh, :right_shin])) == :bounce
  expect best_jump(without([:pelvis])) == :flap
  expect best_jump(without([:pelvis, :left_hand])) is none
}

test "a flap takes both hands" {
  expect midair_jump(without([:pelvis])) == :flap
  expect midair_jump(without([:right_arm])) is none
}

test "bones that dangle beyond a lost one don't dance" {
  expect moves_without([:ribs]) == [:nod]
  expect moves_without([:pelvis, :left_arm]) == [:nod, :rattle, :wave]
}

test "the pay is the sum of the moves that are left" {
  expect pay(without([])) == 100
  expect pay(without([:left_hand])) == 65
  expect pay(without([:left_hand, :right_shin])) == 50
  expect pay(without([:ribs])) == 2
}
