// What a skeleton can do with the bones that are connected to its skull, and what that earns.
import ./skeleton { Bone, Skeleton }

// A jump's height is in pixels, each half a row of the screen.
pub table Jump | title: Str | height: F64 {
  leap         | "Leap"     | 15.0
  hop          | "Hop"      | 11.0
  bounce       | "Bounce"   | 6.0
  flap         | "Flap"     | 5.0
}

pub fn Jump.is_open_to(self, skeleton: Skeleton) -> Bool {
  claim result == match self {
    :leap => whole_legs(skeleton) == 2
    :hop => whole_legs(skeleton) >= 1
    :bounce => has_all(skeleton, [:skull, :ribs, :pelvis])
    :flap => whole_arms(skeleton) == 2
  }

  match self {
    :leap => skeleton.has(:left_shin) and skeleton.has(:right_shin)
    :hop => skeleton.has(:left_shin) or skeleton.has(:right_shin)
    :bounce => skeleton.has(:pelvis)
    :flap => skeleton.has(:left_hand) and skeleton.has(:right_hand)
  }
}

// Returns the highest jump that the skeleton can make from the boards.
pub fn best_jump(skeleton: Skeleton) -> Jump? {
  claim result == match whole_legs(skeleton) {
    2 => some(Jump.leap)
    1 => some(Jump.hop)
    _ if has_all(skeleton, [:skull, :ribs, :pelvis]) => some(Jump.bounce)
    _ if whole_arms(skeleton) == 2 => some(Jump.flap)
    else => none
  }

  Jump.all.first_where(jump => jump.is_open_to(skeleton))
}

// Returns the second jump that the skeleton can make in midair.
pub fn midair_jump(skeleton: Skeleton) -> Jump? {
  claim result == if whole_arms(skeleton) == 2 { some(Jump.flap) } else { none }

  if Jump.flap.is_open_to(skeleton) { :flap } else { none }
}

// The dance moves, in the order that they're danced.
pub table Move | title: Str   | coins: Size {
  nod          | "Nod"        | 2
  rattle       | "Rattle"     | 5
  sway         | "Sway"       | 8
  shrug        | "Shrug"      | 5
  wave         | "Wave"       | 10
  knock        | "Knock"      | 10
  kick         | "Kick"       | 10
  jazz_hands   | "Jazz hands" | 15
  can_can      | "Can-can"    | 15
  macabre      | "Macabre"    | 20
}

claim every move: Move { move.coins == listed_coins(move) }

pub fn Move.tip(self) -> Size {
  claim listed_coins(self) <= 2 * result <= listed_coins(self) + 1

  @coins.ceil_div(2)
}

pub fn Move.is_open_to(self, skeleton: Skeleton) -> Bool {
  claim result == has_bones_for(skeleton, self)

  match self {
    :nod => true
    :rattle => skeleton.has(:ribs)
    :sway => skeleton.has(:pelvis)
    :shrug => skeleton.has(:left_arm) and skeleton.has(:right_arm)
    :wave => skeleton.has(:left_hand) or skeleton.has(:right_hand)
    :knock => skeleton.has(:left_thigh) and skeleton.has(:right_thigh)
    :kick => skeleton.has(:left_shin) or skeleton.has(:right_shin)
    :jazz_hands => skeleton.has(:left_hand) and skeleton.has(:right_hand)
    :can_can => skeleton.has(:left_shin) and skeleton.has(:right_shin)
    :macabre => skeleton.is_whole()
  }
}

// Returns what the skeleton's dance earns without tips.
pub fn pay(skeleton: Skeleton) -> Size {
  claim result
    == Move.all.sum(move => if has_bones_for(skeleton, move) { listed_coins(move) } else { 0 })

  // Only a whole skeleton earns the full 100, and even a bare skull earns something.
  claim 0 < result <= 100
  claim (result == 100) == every bone: Bone { skeleton.has(bone) }

  Move.all.sum(move => if move.is_open_to(skeleton) { move.coins } else { 0 })
}

// Returns the tips that the skeleton earns if it hits every cue.
pub fn full_tips(skeleton: Skeleton) -> Size {
  Move.all.sum(move => if move.is_open_to(skeleton) { move.tip() } else { 0 })
}

pub proof fn losing_bones_never_pays(fewer: Skeleton, more: Skeleton) {
  require every bone: Bone {
    if fewer.has(bone) { more.has(bone) }
  }

  claim pay(fewer) <= pay(more)
}

// The prices in README.md, written out apart from the `coins` column so that each checks the other.
spec fn listed_coins(move: Move) -> Int {
  match move {
    :nod => 2
    :rattle | :shrug => 5
    :sway => 8
    :wave | :knock | :kick => 10
    :jazz_hands | :can_can => 15
    :macabre => 20
  }
}

// The claims name every bone that a move needs, all the way from the skull.
spec fn has_all(skeleton: Skeleton, bones: [Bone]) -> Bool {
  every bone in bones { skeleton.state(bone) is :attached }
}

spec fn whole_arms(skeleton: Skeleton) -> Int {
  left = has_all(skeleton, [:skull, :ribs, :left_arm, :left_hand])
  right = has_all(skeleton, [:skull, :ribs, :right_arm, :right_hand])
  [left, right].count(is_whole => is_whole)
}

spec fn whole_legs(skeleton: Skeleton) -> Int {
  left = has_all(skeleton, [:skull, :ribs, :pelvis, :left_thigh, :left_shin])
  right = has_all(skeleton, [:skull, :ribs, :pelvis, :right_thigh, :right_shin])
  [left, right].count(is_whole => is_whole)
}

spec fn has_bones_for(skeleton: Skeleton, move: Move) -> Bool {
  match move {
    :nod => has_all(skeleton, [:skull])
    :rattle => has_all(skeleton, [:skull, :ribs])
    :sway => has_all(skeleton, [:skull, :ribs, :pelvis])
    :shrug => has_all(skeleton, [:skull, :ribs, :left_arm, :right_arm])
    :wave => whole_arms(skeleton) >= 1
    :knock => has_all(skeleton, [:skull, :ribs, :pelvis, :left_thigh, :right_thigh])
    :kick => whole_legs(skeleton) >= 1
    :jazz_hands => whole_arms(skeleton) == 2
    :can_can => whole_legs(skeleton) == 2
    :macabre => whole_arms(skeleton) == 2 and whole_legs(skeleton) == 2
  }
}
