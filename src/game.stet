// The whole show: each act's playbill, its run and its dance, and the takings.
part game_spec

import random
import ./acts { Act }
import ./dance { Dance }
import ./moves { Move, full_tips, pay }
import ./pose
import ./puppet { Direction, Puppet, ticks_per_second }
import ./skeleton { Bone }
import ./stage { Stage, was_untied }

// Enter skips the last dance too, so a double press mustn't clear the score before it can be read.
const ticks_to_read_score = 2 * ticks_per_second

// The scenery stands still during the playbill, so that the player can try the strings. A
// verdict keeps the dance as it was when it ended or was skipped.
pub type Phase = playbill | rolling | dancing(Dance) | verdict(Dance)

// Whether a try's dance is worth the target already, could be with the tips to come, or can't be.
pub type Outlook = meets_target | needs_tips | falls_short

// Where Enter leads from a verdict.
pub type WayOn = same_act | next_act(Act) | the_end

pub type Game {
  pub readonly act: Act,
  pub readonly stage: Stage,
  pub readonly phase: Phase = :playbill,
  pub readonly is_paused: Bool = false,
  pub readonly is_asking_to_quit: Bool = false,
  // What the acts before this one were paid, with their tips.
  pub readonly earlier_acts_coins: Size = 0,
  // The most that an earlier try at this act was paid, before the player chose to begin it again.
  pub readonly best_earlier_try: Size = 0,
  // How long the verdict has been up.
  verdict_ticks: Size = 0,
  rng: random.Rng,
}
  // ---- Bones. Trying the strings on the playbill costs none.
  claim if @phase is :playbill { @has_lost_no_bone() }
  claim every method { @keeps_joints_while_drawn_in(old self) }
  claim every method except [restart] { @frees_bones_only_by_ribbon(old self) }

  // ---- The order of a try. Unless it's given up, a run ends only in a dance.
  claim every method except [restart] {
    if (old @phase) is :rolling { @phase is :rolling | :dancing(_) }
  }
  claim every method {
    if @phase is :verdict(_) { (old @phase) is :dancing(_) | :verdict(_) }
  }
  claim every method {
    if (old @phase) is :verdict(_) and @phase is not :verdict(_) { @is_new_try() }
  }

  // ---- The dance. It waits for the scenery and the bones, and starts with no tips.
  claim if @phase is :dancing(_) | :verdict(_) { @stage.puppet.skeleton.is_gathered() }
  claim if @phase is :dancing(_) | :verdict(_) { @has_finished_run() }
  claim if @phase is :dancing(dance) | :verdict(dance) { @has_bones_for_just(dance.routine) }
  claim if @phase is :dancing(dance) | :verdict(dance) { dance.act == @act }
  claim every method {
    if (old @phase) is :playbill | :rolling { @tips() == 0 }
  }
  claim every method { @loses_nothing_by_dancing(old self) }

  // ---- Pauses. A run or a dance also waits for the question, which any other key takes down.
  claim if @is_paused { @phase is :rolling | :dancing(_) }
  claim every method except [restart] { @stands_still_in_pause(old self) }
  claim if @is_asking_to_quit and @phase is :rolling | :dancing(_) { @is_paused }
  claim every method except [ask_to_quit, tick] { not @is_asking_to_quit }

  // ---- Money. No act is paid twice, or before its verdict.
  claim @earlier_acts_coins <= most_for_an_act * Int(@act) and @best_earlier_try <= most_for_an_act
  claim every method { @carries_coins_only_from_verdict(old self) }
  claim every method {
    @takings() >= (old self).takings() or @has_begun_new_show(old self)
  }

  // ---- Going on. An act is passed just by meeting its target, and stays so until it's left.
  claim @best_earlier_try == 0 or @best_earlier_try >= @act.target
  claim every method {
    if (old self).has_passed_act() and @act == old @act { @has_passed_act() }
  }
  claim every method except [proceed] { @act == old @act }
  claim if @phase is not :verdict(_) { @verdict_ticks == 0 }
  claim every method except [tick] { @verdict_ticks <= old @verdict_ticks }

pub fn Game.new(seed: u64) -> Game {
  claim result.is_new_try() and result.earlier_acts_coins == 0 and result.best_earlier_try == 0

  new_try(:churchyard, random.new(seed))
}

// ---- Money

// Returns the tips that have been earned in this try.
pub fn Game.tips(self) -> Size {
  match @phase {
    :playbill | :rolling => 0
    :dancing(dance) | :verdict(dance) => dance.tips()
  }
}

// Returns the most that this try's tips can still come to, unless a lost bone is won back.
pub fn Game.best_tips(self) -> Size {
  match @phase {
    :playbill | :rolling => full_tips(@stage.puppet.skeleton.gathered())
    :dancing(dance) => dance.best_tips()
    :verdict(dance) => dance.tips()
  }
}

pub fn Game.pay_and_tips(self) -> Size {
  // A move is tipped once if there are bones for it and both its cues were hit, and otherwise not.
  claim result
    == pay(@stage.puppet.skeleton) + Move.all.sum(move => {
      if move.is_open_to(@stage.puppet.skeleton) and @has_hit_both(move) { move.tip() } else { 0 }
    })

  claim pay(@stage.puppet.skeleton) <= result <= most_for_an_act

  pay(@stage.puppet.skeleton) + @tips()
}

pub proof fn losing_bones_never_pays_with_tips(fewer: Game, more: Game) {
  require every bone: Bone {
    if fewer.stage.puppet.skeleton.has(bone) { more.stage.puppet.skeleton.has(bone) }
  }

  require every move: Move {
    if fewer.has_hit_both(move) { more.has_hit_both(move) }
  }

  claim fewer.pay_and_tips() <= more.pay_and_tips()

  // Every move that's paid with fewer bones is paid with more.
  prove every move: Move {
    if move.is_open_to(fewer.stage.puppet.skeleton) { move.is_open_to(more.stage.puppet.skeleton) }
  }

  prove pay(fewer.stage.puppet.skeleton) <= pay(more.stage.puppet.skeleton)
}

pub fn Game.has_met_target(self) -> Bool {
  claim result == (pay(@stage.puppet.skeleton) + @tips() >= @act.target)

  @pay_and_tips() >= @act.target
}

// Returns what the header calls "Dance". Unlike `pay_and_tips`, it counts the bones that would
// rejoin, so scattering doesn't lower it.
pub fn Game.dance_worth(self) -> Size { pay(@stage.puppet.skeleton.gathered()) + @tips() }

pub fn Game.outlook(self) -> Outlook {
  prices = pay(@stage.puppet.skeleton.gathered())
  if prices + @tips() >= @act.target { return :meets_target }
  if prices + @best_tips() >= @act.target { :needs_tips } else { :falls_short }
}

// Returns what this act has been paid so far, which is 0 until it's passed. This try counts from
// its verdict, if it has met the target.
fn Game.best_try(self) -> Size {
  is_accepted = @phase is :verdict(_) and @has_met_target()
  max(@best_earlier_try, if is_accepted { @pay_and_tips() } else { 0 })
}

// Returns what the screen calls "Takings".
pub fn Game.takings(self) -> Size {
  claim result
    == @earlier_acts_coins
      + if @phase is :verdict(_) and pay(@stage.puppet.skeleton) + @tips() >= @act.target {
        max(@best_earlier_try, pay(@stage.puppet.skeleton) + @tips())
      } else {
        @best_earlier_try
      }

  @earlier_acts_coins + @best_try()
}

// Returns whether the audience has accepted this try at the act, or an earlier one.
pub fn Game.has_passed_act(self) -> Bool {
  claim result == (@takings() > @earlier_acts_coins)

  @best_try() > 0
}

// ---- Playing a try

pub fn Game.toggle(edit self) {
  claim identical(@phase, old @phase)

  @is_asking_to_quit = false
  if @is_paused { return }
  if @phase is :playbill | :rolling { @stage.toggle() }
}

pub fn Game.steer(edit self, direction: Direction) {
  claim @stage.puppet.skeleton == old @stage.puppet.skeleton
  claim @stage.puppet.grip == old @stage.puppet.grip

  // An arrow hits a cue just if it's that cue's arrow, and the cue is waiting in the light. Right
  // or wrong, it leaves no second try in its beat.
  claim if (old @phase) is :dancing(before) and not @is_paused {
    @phase is :dancing(after)
      and after.has_answered_beat(before)
      and every beat, cue in before.cues {
        after.has_hit(beat)
          == (before.has_hit(beat) or (before.is_cue_lit(beat) and direction == cue.arrow))
      }
  } else {
    identical(@phase, old @phase)
  }

  @is_asking_to_quit = false
  if @is_paused { return }
  match edit @phase {
    :playbill | :rolling => @stage.steer(direction)
    :dancing(dance) => if dance.answer(direction) { @stage.puppet.stumble() }
    :verdict(_) => {}
  }
}

pub fn Game.pause(edit self) {
  claim identical(@stage, old @stage) and identical(@phase, old @phase)
  claim @is_paused == (@phase is :rolling | :dancing(_))

  @is_asking_to_quit = false
  if @phase is :rolling | :dancing(_) { @is_paused = true }
}

pub fn Game.resume(edit self) {
  claim identical(self, Game { ..old self, is_paused: false, is_asking_to_quit: false })

  @is_asking_to_quit = false
  @is_paused = false
}

pub fn Game.ask_to_quit(edit self) {
  // Asking costs the player nothing.
  claim identical(self, Game { ..old self, is_paused: @is_paused, is_asking_to_quit: true })

  @pause()
  @is_asking_to_quit = true
}

pub fn Game.tick(edit self) {
  claim @earlier_acts_coins == old @earlier_acts_coins
    and @act == old @act
    and @tips() == (old self).tips()
  claim if (old @phase) is not :rolling { @stage.puppet.grip == old @stage.puppet.grip }
  claim @is_asking_to_quit == old @is_asking_to_quit
  claim @verdict_ticks == if (old @phase) is :verdict(_) { old @verdict_ticks + 1 } else { 0 }

  // No cue is hit without an arrow.
  claim if (old @phase) is :dancing(before) and @phase is :dancing(after) | :verdict(after) {
    every beat in 0..before.cues.size { after.has_hit(beat) == before.has_hit(beat) }
  }

  // The strings never move by themselves, unless a crash throws them wide.
  claim never uses Puppet.toggle

  if @is_paused { return }
  match edit @phase {
    :playbill => @stage.rehearse()
    :rolling => {
      @stage.tick()
      if @stage.is_ready_to_dance() {
        @phase = :dancing(Dance.of(@stage.puppet.skeleton, @act, @rng.next()))
      }
    }
    :dancing(dance) => {
      dance.tick()
      @stage.puppet.perform(dance.pose())
      if dance.is_over() { @phase = :verdict(dance) }
    }
    :verdict(_) => {
      @verdict_ticks += 1
      @stage.puppet.perform(pose.curtain_call(@has_met_target(), @stage.puppet.seconds))
    }
  }
}

// ---- Going on, and trying again

pub fn Game.way_on(self) -> WayOn {
  if not @has_passed_act() { return :same_act }
  if @act.next() is some(next) { :next_act(next) } else { :the_end }
}

// Goes on to whatever comes next. After the last act, that's a new show.
pub fn Game.proceed(edit self) {
  // An act that has met its target in any try adds its best to the takings. Any other is played
  // again.
  spec earned = pay(old @stage.puppet.skeleton) + (old self).tips()
  spec best = max(old @best_earlier_try, earned)
  claim if (old @phase) is :verdict(_) and best >= (old @act).target {
    if (old @act) is :belfry and old @verdict_ticks < two_seconds {
      identical(self, Game { ..old self, is_asking_to_quit: false })
    } else if (old @act) is :belfry {
      @act is :churchyard and @earlier_acts_coins == 0 and @best_earlier_try == 0
    } else {
      Int(@act) == Int(old @act) + 1
        and @earlier_acts_coins == old @earlier_acts_coins + best
        and @best_earlier_try == 0
    }
  } else {
    @act == old @act
      and @earlier_acts_coins == old @earlier_acts_coins
      and @best_earlier_try == old @best_earlier_try
  }

  // Only r makes the player play an act again once it has been paid.
  claim if (old @phase) is :verdict(_) and @phase is not :verdict(_) {
    (@act == old @act) == ((old self).takings() == old @earlier_acts_coins)
  }

  // It ends a pause and never interrupts a run, and only a new try changes the stage.
  claim not @is_paused
  claim if (old @phase) is :rolling {
    identical(self, Game { ..old self, is_paused: false, is_asking_to_quit: false })
  }

  claim if (old @phase) is :dancing(skipped) and not (old @is_paused) {
    @phase is :verdict(judged) and judged == skipped
  }

  claim if (old @phase) is not :verdict(_) { identical(@stage, old @stage) }

  if @is_paused { return @resume() }
  @is_asking_to_quit = false
  match @phase {
    :playbill => @phase = :rolling
    :rolling => {}
    :dancing(dance) => @phase = :verdict(dance)
    :verdict(_) => if not @is_holding_final_score() { self = @after_verdict() }
  }
}

fn Game.is_holding_final_score(self) -> Bool {
  @way_on() is :the_end and @verdict_ticks < ticks_to_read_score
}

fn Game.after_verdict(self) -> Game {
  match @way_on() {
    :same_act => @another_try()
    :next_act(next) => Game { ..new_try(next, @rng), earlier_acts_coins: @takings() }
    :the_end => new_try(:churchyard, @rng)
  }
}

// Gives up this try, and brings up the same act's playbill for a new one.
pub fn Game.restart(edit self) {
  claim @is_new_try() and @act == old @act

  // It neither costs nor earns a coin, and this act's coins stay apart from the earlier acts'.
  claim @takings() == (old self).takings() and @earlier_acts_coins == old @earlier_acts_coins

  self = @another_try()
}

// Returns a new try at this act, with the takings as they are now.
fn Game.another_try(self) -> Game {
  Game {
    ..new_try(@act, @rng),
    earlier_acts_coins: @earlier_acts_coins,
    best_earlier_try: @best_try(),
  }
}

// Returns a game at the act's playbill, with no coins. Every try is set up here.
fn new_try(act: Act, take rng: random.Rng) -> Game {
  Game { act, stage: act.stage(rng.next()), rng }
}
