// The dance at the end of an act: which move is on, which cues are hit, and what's been earned.
import ./acts { Act }
import ./cues {
  Cue, Outcome, beats_per_move, cue_column, draw_cues, is_lit, is_past_light, lit_ticks,
  ticks_per_beat,
}
import ./moves { Move }
import ./pose { Pose }
import ./puppet { Direction, ticks_per_second }
import ./skeleton { Skeleton }

pub const count_in_ticks = 2 * ticks_per_second
pub const ticks_per_move = beats_per_move * ticks_per_beat

// Each move is paid as it ends, and its tip comes at its second hit.
pub type Dance {
  pub readonly act: Act,
  // The moves that there are bones for, in the order that they're danced.
  pub readonly routine: List<Move>,
  // One for each beat.
  pub readonly cues: List<Cue>,
  is_bare_skull: Bool,
  // Since the first move began, so it's negative during the count-in.
  ticks: Int = -count_in_ticks,
}
  claim @cues.size == beats_per_move * @routine.size
  claim -count_in_ticks <= @ticks <= ticks_per_move * @routine.size

  // No move is danced twice.
  claim every at, move in @routine { @routine.find(move) == at }

  // No cue is decided before its beat, and one lapses just when it leaves the light.
  claim every beat, cue in @cues {
    tick = @ticks - beat * ticks_per_beat
    match cue.outcome {
      :waiting => tick <= lit_ticks(@act).1
      :lapsed => tick > lit_ticks(@act).1
      :hit | :missed => tick >= 0
    }
  }

// The dance is the same one, and a cue that was hit or missed stays so.
pub spec fn Dance.follows(self, before: Dance) -> Bool {
  @act == before.act
    and @routine == before.routine
    and @cues.size == before.cues.size
    and every beat, cue in before.cues {
      @cues[beat].arrow == cue.arrow
        and if cue.outcome is :hit | :missed { @cues[beat].outcome == cue.outcome } else { true }
    }
}

// The cue is unanswered, and is in the light.
pub spec fn Dance.is_cue_lit(self, beat: Int) -> Bool {
  0 <= beat < @cues.size
    and @cues[beat].outcome is :waiting
    and lit_ticks(@act).0 <= @ticks - beat * ticks_per_beat <= lit_ticks(@act).1
}

// The cue of the beat that was on has been decided, and the others are as they were.
pub spec fn Dance.has_answered_beat(self, before: Dance) -> Bool {
  @cues.size == before.cues.size and every beat, cue in @cues {
    if 0 <= before.ticks - beat * ticks_per_beat < ticks_per_beat {
      cue.outcome is :hit | :missed
    } else {
      cue == before.cues[beat]
    }
  }
}

pub spec fn Dance.has_hit(self, beat: Int) -> Bool {
  0 <= beat < @cues.size and @cues[beat].outcome is :hit
}

pub spec fn Dance.has_hit_both(self, move: Move) -> Bool {
  any at, danced in @routine { danced == move and @has_hit(2 * at) and @has_hit(2 * at + 1) }
}

pub fn Dance.of(dancer: Skeleton, act: Act, seed: u64) -> Dance {
  claim every move: Move { result.routine.has(move) == move.is_open_to(dancer) }
  claim result.routine.sum(move => move.coins) == moves.pay(dancer)
  claim result.act == act and result.is_counting_in() and result.tips() == 0

  routine = routine_for(dancer)
  drawn = draw_cues(act, beats_per_move * routine.size, seed)
  Dance { act, routine, cues: drawn, is_bare_skull: not dancer.has(:ribs) }
}

fn routine_for(dancer: Skeleton) -> List<Move> {
  claim result.sum(move => move.coins) == moves.pay(dancer)

  Move.all.filter(move => move.is_open_to(dancer))
}

pub fn Dance.is_counting_in(self) -> Bool { @ticks < 0 }

pub fn Dance.is_over(self) -> Bool { @ticks >= @routine.size * ticks_per_move }

pub fn Dance.current(self) -> Move? { @routine.get(@ticks.floor_div(ticks_per_move)) }

pub fn Dance.danced(self) -> [Move] {
  @routine.first_items(if @is_counting_in() { 0 } else { @ticks / ticks_per_move })
}

// Returns what has come of the move's two cues, or none if there are no bones for it.
fn Dance.outcomes(self, move: Move) -> (Outcome, Outcome)? {
  first = beats_per_move * try @routine.find(move)
  (@cues[first].outcome, @cues[first + 1].outcome)
}

pub fn Dance.is_tipped(self, move: Move) -> Bool {
  claim result == @has_hit_both(move)

  @outcomes(move) is some((:hit, :hit))
}

fn Dance.is_unspoiled(self, move: Move) -> Bool {
  @outcomes(move) is some((:hit | :waiting, :hit | :waiting))
}

pub fn Dance.tips(self) -> Size {
  claim result == Move.all.sum(move => if @has_hit_both(move) { move.tip() } else { 0 })
  claim if @is_counting_in() { result == 0 }

  Move.all.sum(move => if @is_tipped(move) { move.tip() } else { 0 })
}

// Returns what the tips will come to if no more cues are missed.
pub fn Dance.best_tips(self) -> Size {
  Move.all.sum(move => if @is_unspoiled(move) { move.tip() } else { 0 })
}

pub fn Dance.earned(self) -> Int {
  claim if @is_over() { result == @routine.sum(move => move.coins) + @tips() }

  @danced().sum(move => move.coins) + @tips()
}

fn Dance.beat(self) -> Int { @ticks.floor_div(ticks_per_beat) }

// Returns where this beat's cue is on the boards.
pub fn Dance.column(self, beat: Int) -> Int { cue_column(@ticks - beat * ticks_per_beat) }

pub fn Dance.tick(edit self) {
  claim @follows(old self)
  claim every beat in 0..@cues.size { @has_hit(beat) == (old self).has_hit(beat) }
  claim @tips() == (old self).tips()

  if @is_over() { return }
  beat = @beat()
  is_late = is_past_light(@act, @column(beat) - 1)
  @ticks += 1
  edit cue = @cues.get(beat) else return
  if is_late and cue.outcome is :waiting { cue.outcome = :lapsed }
}

// The first arrow in a beat decides its cue. Returns whether this arrow missed.
pub fn Dance.answer(edit self, arrow: Direction) -> Bool {
  claim @follows(old self)
  claim every beat, cue in @cues {
    @has_hit(beat)
      == ((old self).has_hit(beat) or ((old self).is_cue_lit(beat) and arrow == cue.arrow))
  }

  // A beat's first arrow always decides its cue, so a later one can't hit it.
  claim @has_answered_beat(old self)

  claim @tips() >= (old self).tips()

  is_in_time = is_lit(@act, @column(@beat()))
  edit cue = @cues.get(@beat()) else return false
  if cue.outcome is :hit | :missed { return false }
  cue.outcome = if is_in_time and arrow == cue.arrow { :hit } else { :missed }
  cue.outcome is :missed
}

pub fn Dance.pose(self) -> Pose {
  move = @current() else return Pose {}
  pose.dancing(move, F64(@ticks % ticks_per_move) / F64(ticks_per_move), @is_bare_skull)
}
