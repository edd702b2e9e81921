import ./autopilot { cue_on_mark, dance_until, drift, fumble_to_verdict, play_to_dance, play_well }
import ./geometry
import ./helpers { sunken }
import ./presses { Press, press_due }
import ./scenery { Scenery }

fn Game.wait_seconds(edit self, seconds: Int) {
  for _ in 0..seconds * puppet.ticks_per_second { @tick() }
}

test "a faultless show earns 100 an act, and then starts again" {
  var show = Game.new(7)
  for number, act in Act.all {
    expect show.act == act and show.earlier_acts_coins == 100 * number
    play_well(edit show)
    expect show.pay_and_tips() == 100
    if act is :belfry { show.wait_seconds(2) }
    show.proceed()
  }

  expect show.act is :churchyard and show.earlier_acts_coins == 0
}

// Returns a game at the start of a run that has no scenery, and has cost it these bones.
pub fn run_without(lost: [Bone], act: Act = :churchyard, seed: u64 = 7) -> Game {
  var show = Game { ..Game.new(seed), act, stage: Stage.new(Scenery {}, 20.0, length: 20.0) }
  show.proceed()
  show.toggle()
  for bone in lost {
    if show.stage.puppet.snag(bone) { show.stage.puppet.body(bone).at.x = -20.0 }
  }

  show.toggle()
  show
}

test "tips count toward the target, a flop keeps none, and the next try starts with none" {
  (skipped, earned, takings) = each((0, 25, 25), (2, 23, 0))
  var show = run_without([:pelvis, :left_arm])
  show.wait_seconds(2)
  dance_until(edit show, 6, skipped: [skipped])
  expect show.phase is :verdict(_) and show.pay_and_tips() == earned and show.takings() == takings
  show.proceed()
  expect show.earlier_acts_coins == takings and show.tips() == 0 and show.pay_and_tips() == 100
  expect (show.act is :crypt) == (takings > 0)
  play_well(edit show)
  expect show.takings() == takings + 100
}

test "the dance waits for the strings, and a flop is played again with a whole skeleton" {
  var show = Game.new(7)
  drift(edit show)
  show.wait_seconds(5)
  expect show.phase is :rolling
  show.toggle()
  show.wait_seconds(1)
  expect show.phase is :dancing(_) and show.pay_and_tips() == 2
  show.wait_seconds(15)
  expect show.phase is :verdict(_) and not show.has_met_target() and show.takings() == 0
  show.proceed()
  expect show.act is :churchyard and show.earlier_acts_coins == 0 and show.pay_and_tips() == 100
}

test "every try at an act has heights of its own" {
  var layouts = List<Scenery>()
  for seed in [u64(7), 8] {
    var show = Game.new(seed)
    for _ in 0..3 {
      expect show.act is :churchyard and not layouts.has(show.stage.scenery)
      layouts.push(show.stage.scenery)
      drift(edit show)
      show.toggle()
      show.wait_seconds(5)
      show.proceed()
    }
  }
}

test "two shows have different heights in their second acts" {
  layouts = [u64(7), 8].map(seed => {
    var show = Game.new(seed)
    play_well(edit show)
    show.proceed()
    expect show.act is :crypt
    show.stage.scenery
  })

  expect layouts[0] != layouts[1]
}

test "every try has cues of its own" {
  var show = Game.new(7), drawn = List<List<Direction>>()
  for _ in 0..3 {
    show.act = :churchyard
    show.stage = Stage.new(Scenery {}, 20.0, length: 1.0)
    play_to_dance(edit show)
    :dancing(routine) = show.phase else panic("it's dancing")
    arrows = routine.cues.map(cue => cue.arrow)
    expect not drawn.has(arrows)
    drawn.push(arrows)
    show.proceed()
    show.proceed()
  }
}

test "every try that's begun by a restart has heights and cues of its own" {
  var show = Game.new(7), layouts = List<Scenery>(), drawn = Set<List<Direction>>()
  for _ in 0..3 {
    layouts.push_unique(show.stage.scenery)
    play_to_dance(edit show)
    :dancing(routine) = show.phase else panic("it's dancing")
    drawn.add(routine.cues.map(cue => cue.arrow))
    show.restart()
  }

  expect layouts.size == 3 and drawn.size == 3
}

test "the scenery waits during the playbill, and everything waits during a pause" {
  var show = Game.new(7)
  show.toggle()
  show.wait_seconds(2)
  expect show.stage.rolled == 0.0 and show.stage.puppet.grip is :wide
  show.proceed()
  show.pause()
  before = show.stage
  show.toggle()
  show.steer(:up)
  show.wait_seconds(2)
  expect show.stage == before
}

test "the strings can be drawn in again during the playbill" {
  var show = Game.new(7)
  show.toggle()
  show.wait_seconds(1)
  show.toggle()
  show.wait_seconds(1)
  expect show.stage.puppet.skeleton.is_whole()
}

test "the puppet dances every move to its end, if no arrow misses" {
  var show = Game.new(7)
  hits_cues = each(false, true)
  play_to_dance(edit show)
  var expected = Dance.of(show.stage.puppet.skeleton, show.act, 1), dancer = copy show.stage.puppet
  for tick in 0..dance.count_in_ticks + Move.all.size * dance.ticks_per_move {
    expect show.phase is :dancing(_)
    show.toggle()
    if tick < dance.count_in_ticks { show.steer(Direction.all[tick % 4]) }
    if hits_cues and cue_on_mark(show) is some((_, arrow)) {
      show.steer(arrow)
      for later in Direction.all { show.steer(later) }
    }

    show.tick()
    expected.tick()
    dancer.perform(expected.pose())
    expect show.stage.puppet == dancer
  }

  expect show.phase is :verdict(_)
}

fn Game.skull(self) -> geometry.Point { @stage.puppet.body(:skull).at }

test "mashing misses every cue and trips the puppet, but it doesn't walk, jump or lose a bone" {
  var show = Game.new(7), stumbles = 0, tick = 0
  play_to_dance(edit show)
  aim = show.stage.puppet.aim
  var calm = copy show
  while show.phase is :dancing(routine) {
    expect routine.cues.all(cue => cue.outcome is :waiting | :missed)
    was_steady = show.skull() == calm.skull()
    show.steer(Direction.all[tick % 4])
    show.tick()
    calm.tick()
    tick += 1
    if was_steady and show.skull().distance(calm.skull()) > 5.0 { stumbles += 1 }
    expect show.stage.puppet.aim == aim and show.skull().y >= calm.skull().y
    expect show.stage.puppet.skeleton.is_whole() and sunken(show.stage.puppet) == []
  }

  expect stumbles == 20 and show.takings() == 100
}

test "an arrow on the dance's last tick gets a whole stumble, which ends in the verdict" {
  var show = Game.new(7)
  play_to_dance(edit show)
  for _ in 1..dance.count_in_ticks + Move.all.size * dance.ticks_per_move { show.tick() }
  var calm = copy show
  show.steer(:left)
  for tick in 0..puppet.ticks_per_second {
    show.tick()
    calm.tick()
    expect show.phase is :verdict(_) and (show.skull() != calm.skull()) == (tick < 12)
  }
}

test "the puppet throws up its hands if it's cheered, and hangs its head if it isn't" {
  var star = Game.new(7), flop = Game.new(7)
  play_well(edit star)
  star.wait_seconds(1)
  expect star.stage.puppet.body(:left_hand).at.y < star.stage.puppet.body(:skull).at.y + 1.0

  // This one stands on its ribcage, with its skull at 30.
  flop.stage = Stage.new(Scenery {}, 20.0, length: 60.0)
  flop.proceed()
  flop.toggle()
  for bone in [Bone.pelvis, :left_arm, :right_arm] { expect flop.stage.puppet.snag(bone) }
  flop.toggle()
  flop.wait_seconds(2)
  expect flop.phase is :rolling and flop.stage.puppet.body(:skull).at.y == 30.0
  flop.wait_seconds(7)
  expect flop.phase is :verdict(_) and flop.stage.puppet.body(:skull).at.y == 32.0
}

test "a bare skull that's booed rests on the boards" {
  var flop = Game.new(7)
  drift(edit flop)
  flop.toggle()
  flop.wait_seconds(5)
  expect flop.phase is :verdict(_) and flop.stage.puppet.body(:skull).at.y == geometry.floor_y - 2.0
}

test "however it's played, an act ends in a dance" (seed: u64, presses: List<Press>, pace: u8) {
  var show = Game.new(seed)
  show.proceed()
  while not show.stage.has_rolled_by() {
    due = press_due(presses, show.stage.ticks, ticks_per_key: Int(pace) % 20 + 1)
    if due is some(press) { press.on_game(edit show) }
    show.tick()
  }

  show.wait_seconds(1)
  if show.stage.puppet.grip is :wide { show.toggle() }
  show.wait_seconds(3)
  expect show.phase is :dancing(_) | :verdict(_)
}

test "however it's played, no bone sinks into the boards, from the playbill to the verdict" (
  act: Act,
  seed: u64,
) {
  var show = Game { ..Game.new(seed), act, stage: act.stage(seed) }
  fumble_to_verdict(edit show, seed, now => { expect sunken(now.stage.puppet) == [] })
}

test "however a show is played and restarted, its takings are the sum of each act's best" (
  seed: u64,
) {
  var show = Game.new(seed), rng = random.new(seed), best = List.filled(Act.all.size, 0)
  for _ in 0..300 {
    // A run is cut to a few ticks, so that the show gets through its acts.
    show.stage.length = 2.0
    (act, takings) = (show.act, show.takings())
    match rng.below(16) {
      0 => {
        show.restart()
        expect show.act == act and show.takings() == takings and show.phase is :playbill
        expect show.stage.puppet == Puppet.new() and not show.is_paused and show.tips() == 0
      }
      1 => show.pause()
      2 if show.phase is :rolling and not show.is_paused => {
        show.toggle()
        _ = show.stage.puppet.snag(Bone.all[rng.below(Bone.all.size)])
        show.toggle()
      }
      3..=8 => show.proceed()
      else => for _ in 0..rng.below(100) {
        if cue_on_mark(show) is some((_, arrow)) { show.steer(arrow) }
        show.tick()
      }
    }

    if act is :belfry and show.act is :churchyard { best = List.filled(Act.all.size, 0) }
    if show.phase is :verdict(_) and show.pay_and_tips() >= act.target {
      best[Int(act)] = max(best[Int(act)], show.pay_and_tips())
    }

    expect show.takings() == best.sum()
  }
}

test "however The End is reached, Enter leaves it after two seconds and no sooner" (seed: u64) {
  var show = Game.new(seed), rng = random.new(seed), ticks_at_end = 0
  for _ in 0..400 {
    // A run is cut to a few ticks, so that the show gets through its acts.
    show.stage.length = 2.0
    is_at_end = show.act is :belfry and show.phase is :verdict(_)
    if not is_at_end { ticks_at_end = 0 }
    match rng.below(16) {
      0 => show.restart()
      1 => show.ask_to_quit()
      2..=8 => {
        takings = show.takings()
        show.proceed()
        expect (show.takings() < takings) == (ticks_at_end >= 2 * puppet.ticks_per_second)
      }
      else => for _ in 0..(rng.choice([1, 2, 29, 200]) else panic("there are four")) {
        if show.act is :belfry and show.phase is :verdict(_) { ticks_at_end += 1 }
        show.tick()
      }
    }
  }
}

data Try { is_flop: Bool, is_given_up: Bool, ends_by_restart: Bool }

test "whatever tries come after it, a pass lasts until Enter goes on from it" (tries: List<Try>) {
  var show = Game.new(7), is_passed = false
  for attempt in tries {
    act = show.act
    show.stage = run_without(if attempt.is_flop { [:ribs] } else { [] }).stage
    show.proceed()
    while show.phase is :rolling { show.tick() }
    if attempt.is_given_up {
      show.restart()
      continue
    }

    show.proceed()
    show.wait_seconds(2)
    is_passed = is_passed or not attempt.is_flop
    if attempt.ends_by_restart { show.restart() } else { show.proceed() }
    goes_on = is_passed and not attempt.ends_by_restart
    expect show.phase is :playbill
    expect show.act == if goes_on { act.next() else :churchyard } else { act }
    if goes_on { is_passed = false }
  }
}
