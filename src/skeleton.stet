// Which bones are joined to which. Nothing here knows where a bone is on the stage.

// A bone's neighbor is the next bone on the way to the skull, and is always listed before it.
pub table Bone | neighbor: Bone? | title: Str {
  skull        | none            | "skull"
  ribs         | :skull          | "ribcage"
  pelvis       | :ribs           | "pelvis"
  left_arm     | :ribs           | "left arm"
  right_arm    | :ribs           | "right arm"
  left_thigh   | :pelvis         | "left thigh"
  right_thigh  | :pelvis         | "right thigh"
  left_hand    | :left_arm       | "left hand"
  right_hand   | :right_arm      | "right hand"
  left_shin    | :left_thigh     | "left shin"
  right_shin   | :right_thigh    | "right shin"
}

pub const bone_count = 11

pub type State = attached | dangling | snagged

pub type Skeleton { states: [State; bone_count] }
  claim @states[Int(Bone.skull)] is :attached

  // No bone stays attached beyond a missing one.
  claim every bone: Bone {
    if @states[Int(bone)] is :attached and bone.neighbor is some(neighbor) {
      @states[Int(neighbor)] is :attached
    }
  }

pub fn Skeleton.whole() -> Skeleton {
  claim every bone: Bone { result.has(bone) }

  Skeleton { states: [:attached; bone_count] }
}

pub fn Skeleton.state(self, bone: Bone) -> State { @states[Int(bone)] }

// Returns whether the bone is attached, and so connected to the skull.
pub fn Skeleton.has(self, bone: Bone) -> Bool {
  claim result == is_connected(self, bone)

  @state(bone) is :attached
}

pub fn Skeleton.is_whole(self) -> Bool { Bone.all.all(bone => @has(bone)) }

// The anatomy again, written out apart from the `neighbor` column so that each checks the other.
pub spec fn way_to_skull(bone: Bone) -> [Bone] {
  match bone {
    :skull => [:skull]
    :ribs => [:ribs, :skull]
    :pelvis | :left_arm | :right_arm => [bone, :ribs, :skull]
    :left_thigh | :right_thigh => [bone, :pelvis, :ribs, :skull]
    :left_hand => [bone, :left_arm, :ribs, :skull]
    :right_hand => [bone, :right_arm, :ribs, :skull]
    :left_shin => [bone, :left_thigh, :pelvis, :ribs, :skull]
    :right_shin => [bone, :right_thigh, :pelvis, :ribs, :skull]
  }
}

pub spec fn is_connected(skeleton: Skeleton, bone: Bone) -> Bool {
  every link in way_to_skull(bone) { skeleton.state(link) is :attached }
}

// Returns whether the bone is attached, or would be in the end if the strings were drawn in.
pub fn Skeleton.can_gather(self, bone: Bone) -> Bool {
  claim result == every link in way_to_skull(bone) { @state(link) is not :snagged }

  Bone.all.all(link => not (bone.hangs_from(link) and @state(link) is :snagged))
}

// Returns whether `link` is this bone, or lies between it and the skull.
fn Bone.hangs_from(self, link: Bone) -> Bool {
  claim result == way_to_skull(self).has(link)

  self == link or (@neighbor is some(neighbor) and neighbor.hangs_from(link))
}

pub fn Skeleton.can_rejoin(self, bone: Bone) -> Bool {
  @state(bone) is :dangling and bone.neighbor is some(neighbor) and @has(neighbor)
}

// Returns whether no more bones can rejoin.
pub fn Skeleton.is_gathered(self) -> Bool {
  // That's just when no bone that made it past has been left out.
  claim result == every bone: Bone {
    @has(bone) == every link in way_to_skull(bone) { @state(link) is not :snagged }
  }

  not Bone.all.any(bone => @can_rejoin(bone))
}

// Snaps a dangling bone onto its neighbor, if that's connected. Returns whether it did.
pub fn Skeleton.rejoin(edit self, bone: Bone) -> Bool {
  claim result
    == ((old self).state(bone) is :dangling and is_connected(old self, way_to_skull(bone)[1]))
  claim every other: Bone {
    @state(other) == if result and other == bone { :attached } else { (old self).state(other) }
  }

  if not @can_rejoin(bone) { return false }
  @states[Int(bone)] = :attached
  true
}

// Returns the skeleton as it would be if the strings were drawn in.
pub fn Skeleton.gathered(self) -> Skeleton {
  claim every bone: Bone { result.has(bone) == @can_gather(bone) }

  var gathering = self
  for bone in Bone.all { _ = gathering.rejoin(bone) }
  gathering
}

// Parts every joint.
pub fn Skeleton.scatter(edit self) {
  claim every bone: Bone {
    @state(bone)
      == if bone != :skull and (old self).has(bone) { :dangling } else { (old self).state(bone) }
  }

  for bone in Bone.all {
    if bone != :skull and @states[Int(bone)] is :attached { @states[Int(bone)] = :dangling }
  }
}

// Only a dangling bone can be snagged. Returns whether this one was.
pub fn Skeleton.snag(edit self, bone: Bone) -> Bool {
  claim result == ((old self).state(bone) is :dangling)
  claim every other: Bone {
    @state(other) == if result and other == bone { :snagged } else { (old self).state(other) }
  }

  if @state(bone) is not :dangling { return false }
  @states[Int(bone)] = :snagged
  true
}

// A bone that's freed dangles, and still has to rejoin like any other.
pub fn Skeleton.free(edit self, bone: Bone) {
  claim every other: Bone {
    before = (old self).state(other)
    @state(other) == if other == bone and before is :snagged { :dangling } else { before }
  }

  if @state(bone) is :snagged { @states[Int(bone)] = :dangling }
}
