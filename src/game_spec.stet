// The terms that Game's claims are written in. The game itself uses none of them. Where a function
// takes `before`, that's the game as it was before a key or a tick.
part of game

// These two are README.md's figures, written out and not taken from the code, so that a slip in the
// prices, the tips or the wait at "The End" can't change the claims too.
const most_for_an_act = 152  // a whole skeleton's 100 coins, and 52 in tips
const two_seconds = 60       // in ticks

// ---- Bones

spec fn Game.has_lost_no_bone(self) -> Bool {
  every bone: Bone { @stage.state(bone) is not :snagged }
}

spec fn Game.keeps_joints_while_drawn_in(self, before: Game) -> Bool {
  every bone: Bone {
    if before.stage.state(bone) is :attached and @stage.puppet.grip is :drawn_in {
      @stage.state(bone) is :attached
    }
  }
}

// A new try is the one exception, since it has every bone again.
spec fn Game.frees_bones_only_by_ribbon(self, before: Game) -> Bool {
  every bone: Bone {
    if before.stage.state(bone) is :snagged and @stage.state(bone) is not :snagged {
      (before.phase is :rolling and was_untied(bone, before.stage, @stage))
        or (before.phase is :verdict(_) and @phase is :playbill)
    }
  }
}

// ---- The order of a try

// Nothing is left of an earlier try.
spec fn Game.is_new_try(self) -> Bool {
  @phase is :playbill
    and not @is_paused
    and @tips() == 0
    and @stage.puppet.skeleton.is_whole()
    and @stage.puppet.grip is :drawn_in
    and @stage.puppet.stumble_ticks == 0
    and @stage.news is none
    and @stage.stunned_until <= @stage.ticks
    and @stage.rolled == 0.0
}

// ---- The dance

spec fn Game.has_finished_run(self) -> Bool {
  @stage.has_rolled_by() and @stage.puppet.grip is :drawn_in
}

spec fn Game.has_bones_for_just(self, routine: [Move]) -> Bool {
  every move: Move { routine.has(move) == move.is_open_to(@stage.puppet.skeleton) }
}

// However badly it's danced, a dance costs no bone, and no hit or tip is taken back.
spec fn Game.loses_nothing_by_dancing(self, before: Game) -> Bool {
  :dancing(earlier) | :verdict(earlier) = before.phase else return true
  :dancing(later) | :verdict(later) = @phase else return true
  later.follows(earlier)
    and later.tips() >= earlier.tips()
    and @stage.puppet.skeleton == before.stage.puppet.skeleton
}

spec fn Game.has_hit_both(self, move: Move) -> Bool {
  @phase is :dancing(dance) | :verdict(dance) and dance.has_hit_both(move)
}

// ---- Pauses

// A run or a dance goes on from just where it stopped.
spec fn Game.stands_still_in_pause(self, before: Game) -> Bool {
  not (@is_paused or before.is_paused)
    or (identical(@phase, before.phase) and identical(@stage, before.stage))
}

// ---- Money

// The coins that are carried from try to try change only as a verdict gives way to a playbill.
spec fn Game.carries_coins_only_from_verdict(self, before: Game) -> Bool {
  (@earlier_acts_coins == before.earlier_acts_coins
      and @best_earlier_try == before.best_earlier_try)
    or (before.phase is :verdict(_) and @phase is :playbill)
}

// The last act has given way to the first, after its verdict was up for two seconds.
spec fn Game.has_begun_new_show(self, before: Game) -> Bool {
  before.act is :belfry and @act is :churchyard and before.verdict_ticks >= two_seconds
}
