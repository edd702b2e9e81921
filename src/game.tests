import ./autopilot { cue_on_mark, dance_until, drift, fumble_to_verdict, play_to_dance, play_well }
import ./dance { count_in_ticks, ticks_per_move }
import ./geometry
import ./helpers { sunken }
import ./presses { Press, press_due }
import ./scenery { Scenery }

fn Game.wait_seconds(edit self, seconds: Int) {
  for _ in 0..seconds * puppet.ticks_per_second { @tick() }
}

test "a faultless show earns 100 an act, and then starts again" {
  var game = Game.new(7)
  for number, act in Act.all {
    expect game.act == act and game.earlier_acts_coins == 100 * number
    play_well(edit game)
    expect game.pay_and_tips() == 100
    if act is :belfry { game.wait_seconds(2) }
    game.proceed()
  }

  expect game.act is :churchyard and game.earlier_acts_coins == 0
}

// Returns a game at the start of a run that has no scenery, and has cost it these bones.
pub fn run_without(lost: [Bone], act: Act = :churchyard, seed: u64 = 7) -> Game {
  var game = Game { ..Game.new(seed), act, stage: Stage.new(Scenery {}, 20.0, length: 20.0) }
  game.proceed()
  game.toggle()
  for bone in lost {
    if game.stage.puppet.snag(bone) { game.stage.puppet.body(bone).at.x = -20.0 }
  }

  game.toggle()
  game
}

test "tips count toward the target, a flop keeps none, and the next try starts with none" {
  (skipped, earned, takings) = each((0, 25, 25), (2, 23, 0))
  var game = run_without([:pelvis, :left_arm])
  game.wait_seconds(2)
  dance_until(edit game, 6, skipped: [skipped])
  expect game.phase is :verdict(_) and game.pay_and_tips() == earned and game.takings() == takings
  game.proceed()
  expect game.earlier_acts_coins == takings and game.tips() == 0 and game.pay_and_tips() == 100
  expect (game.act is :crypt) == (takings > 0)
  play_well(edit game)
  expect game.takings() == takings + 100
}

test "the dance waits for the strings, and a flop is played again with a whole skeleton" {
  var game = Game.new(7)
  drift(edit game)
  game.wait_seconds(5)
  expect game.phase is :rolling
  game.toggle()
  game.wait_seconds(1)
  expect game.phase is :dancing(_) and game.pay_and_tips() == 2
  game.wait_seconds(15)
  expect game.phase is :verdict(_) and not game.has_met_target() and game.takings() == 0
  game.proceed()
  expect game.act is :churchyard and game.earlier_acts_coins == 0 and game.pay_and_tips() == 100
}

test "every try at an act has heights of its own" {
  var layouts = List<Scenery>()
  for seed in [u64(7), 8] {
    var game = Game.new(seed)
    for _ in 0..3 {
      expect game.act is :churchyard and not layouts.has(game.stage.scenery)
      layouts.push(game.stage.scenery)
      drift(edit game)
      game.toggle()
      game.wait_seconds(5)
      game.proceed()
    }
  }
}

test "two shows have different heights in their second acts" {
  layouts = [u64(7), 8].map(seed => {
    var game = Game.new(seed)
    play_well(edit game)
    game.proceed()
    expect game.act is :crypt
    game.stage.scenery
  })

  expect layouts[0] != layouts[1]
}

test "every try has cues of its own" {
  var game = Game.new(7), drawn = List<List<Direction>>()
  for _ in 0..3 {
    game.act = :churchyard
    game.stage = Stage.new(Scenery {}, 20.0, length: 1.0)
    play_to_dance(edit game)
    :dancing(dance) = game.phase else panic("it's dancing")
    arrows = dance.cues.map(cue => cue.arrow)
    expect not drawn.has(arrows)
    drawn.push(arrows)
    game.proceed()
    game.proceed()
  }
}

test "every try that's begun by a restart has heights and cues of its own" {
  var game = Game.new(7), layouts = List<Scenery>(), drawn = Set<List<Direction>>()
  for _ in 0..3 {
    layouts.push_unique(game.stage.scenery)
    play_to_dance(edit game)
    :dancing(dance) = game.phase else panic("it's dancing")
    drawn.add(dance.cues.map(cue => cue.arrow))
    game.restart()
  }

  expect layouts.size == 3 and drawn.size == 3
}

test "the scenery waits during the playbill, and everything waits during a pause" {
  var game = Game.new(7)
  game.toggle()
  game.wait_seconds(2)
  expect game.stage.rolled == 0.0 and game.stage.puppet.grip is :wide
  game.proceed()
  game.pause()
  before = game.stage
  game.toggle()
  game.steer(:up)
  game.wait_seconds(2)
  expect game.stage == before
}

test "the strings can be drawn in again during the playbill" {
  var game = Game.new(7)
  game.toggle()
  game.wait_seconds(1)
  game.toggle()
  game.wait_seconds(1)
  expect game.stage.puppet.skeleton.is_whole()
}

test "the puppet dances every move to its end, if no arrow misses" {
  var game = Game.new(7)
  hits_cues = each(false, true)
  play_to_dance(edit game)
  var expected = Dance.of(game.stage.puppet.skeleton, game.act, 1), dancer = copy game.stage.puppet
  for tick in 0..count_in_ticks + Move.all.size * ticks_per_move {
    expect game.phase is :dancing(_)
    game.toggle()
    if tick < count_in_ticks { game.steer(Direction.all[tick % 4]) }
    if hits_cues and cue_on_mark(game) is some((_, arrow)) {
      game.steer(arrow)
      for later in Direction.all { game.steer(later) }
    }

    game.tick()
    expected.tick()
    dancer.perform(expected.pose())
    expect game.stage.puppet == dancer
  }

  expect game.phase is :verdict(_)
}

fn Game.skull(self) -> geometry.Point { @stage.puppet.body(:skull).at }

test "mashing misses every cue and trips the puppet, but it doesn't walk, jump or lose a bone" {
  var game = Game.new(7), stumbles = 0, tick = 0
  play_to_dance(edit game)
  aim = game.stage.puppet.aim
  var calm = copy game
  while game.phase is :dancing(dance) {
    expect dance.cues.all(cue => cue.outcome is :waiting | :missed)
    was_steady = game.skull() == calm.skull()
    game.steer(Direction.all[tick % 4])
    game.tick()
    calm.tick()
    tick += 1
    if was_steady and game.skull().distance(calm.skull()) > 5.0 { stumbles += 1 }
    expect game.stage.puppet.aim == aim and game.skull().y >= calm.skull().y
    expect game.stage.puppet.skeleton.is_whole() and sunken(game.stage.puppet) == []
  }

  expect stumbles == 20 and game.takings() == 100
}

test "an arrow on the dance's last tick gets a whole stumble, which ends in the verdict" {
  var game = Game.new(7)
  play_to_dance(edit game)
  for _ in 1..count_in_ticks + Move.all.size * ticks_per_move { game.tick() }
  var calm = copy game
  game.steer(:left)
  for tick in 0..puppet.ticks_per_second {
    game.tick()
    calm.tick()
    expect game.phase is :verdict(_) and (game.skull() != calm.skull()) == (tick < 12)
  }
}

test "the puppet throws up its hands if it's cheered, and hangs its head if it isn't" {
  var star = Game.new(7), flop = Game.new(7)
  play_well(edit star)
  star.wait_seconds(1)
  expect star.stage.puppet.body(:left_hand).at.y < star.stage.puppet.body(:skull).at.y + 1.0

  // This one stands on its ribcage, with its skull at 30.
  flop.stage = Stage.new(Scenery {}, 20.0, length: 60.0)
  flop.proceed()
  flop.toggle()
  for bone in [Bone.pelvis, :left_arm, :right_arm] { expect flop.stage.puppet.snag(bone) }
  flop.toggle()
  flop.wait_seconds(2)
  expect flop.phase is :rolling and flop.stage.puppet.body(:skull).at.y == 30.0
  flop.wait_seconds(7)
  expect flop.phase is :verdict(_) and flop.stage.puppet.body(:skull).at.y == 32.0
}

test "a bare skull that's booed rests on the boards" {
  var flop = Game.new(7)
  drift(edit flop)
  flop.toggle()
  flop.wait_seconds(5)
  expect flop.phase is :verdict(_) and flop.stage.puppet.body(:skull).at.y == geometry.floor_y - 2.0
}

test "however it's played, an act ends in a dance" (seed: u64, presses: List<Press>, pace: u8) {
  var game = Game.new(seed)
  game.proceed()
  while not game.stage.has_rolled_by() {
    due = press_due(presses, game.stage.ticks, ticks_per_key: Int(pace) % 20 + 1)
    if due is some(press) { press.on_game(edit game) }
    game.tick()
  }

  game.wait_seconds(1)
  if game.stage.puppet.grip is :wide { game.toggle() }
  game.wait_seconds(3)
  expect game.phase is :dancing(_) | :verdict(_)
}

test "however it's played, no bone sinks into the boards, from the playbill to the verdict" (
  act: Act,
  seed: u64,
) {
  var game = Game { ..Game.new(seed), act, stage: act.stage(seed) }
  fumble_to_verdict(edit game, seed, now => { expect sunken(now.stage.puppet) == [] })
}

test "however a show is played and restarted, its takings are the sum of each act's best" (
  seed: u64,
) {
  var game = Game.new(seed), rng = random.new(seed), best = List.filled(Act.all.size, 0)
  for _ in 0..300 {
    // A run is cut to a few ticks, so that the show gets through its acts.
    game.stage.length = 2.0
    (act, takings) = (game.act, game.takings())
    match rng.below(16) {
      0 => {
        game.restart()
        expect game.act == act and game.takings() == takings and game.phase is :playbill
        expect game.stage.puppet == Puppet.new() and not game.is_paused and game.tips() == 0
      }
      1 => game.pause()
      2 if game.phase is :rolling and not game.is_paused => {
        game.toggle()
        _ = game.stage.puppet.snag(Bone.all[rng.below(Bone.all.size)])
        game.toggle()
      }
      3..=8 => game.proceed()
      else => for _ in 0..rng.below(100) {
        if cue_on_mark(game) is some((_, arrow)) { game.steer(arrow) }
        game.tick()
      }
    }

    if act is :belfry and game.act is :churchyard { best = List.filled(Act.all.size, 0) }
    if game.phase is :verdict(_) and game.pay_and_tips() >= act.target {
      best[Int(act)] = max(best[Int(act)], game.pay_and_tips())
    }

    expect game.takings() == best.sum()
  }
}

test "however The End is reached, Enter leaves it after two seconds and no sooner" (seed: u64) {
  var game = Game.new(seed), rng = random.new(seed), ticks_at_end = 0
  for _ in 0..400 {
    // A run is cut to a few ticks, so that the show gets through its acts.
    game.stage.length = 2.0
    is_at_end = game.act is :belfry and game.phase is :verdict(_)
    if not is_at_end { ticks_at_end = 0 }
    match rng.below(16) {
      0 => game.restart()
      1 => game.ask_to_quit()
      2..=8 => {
        takings = game.takings()
        game.proceed()
        expect (game.takings() < takings) == (ticks_at_end >= 2 * puppet.ticks_per_second)
      }
      else => for _ in 0..(rng.choice([1, 2, 29, 200]) else panic("there are four")) {
        if game.act is :belfry and game.phase is :verdict(_) { ticks_at_end += 1 }
        game.tick()
      }
    }
  }
}

data Try { is_flop: Bool, is_given_up: Bool, ends_by_restart: Bool }

test "whatever tries come after it, a pass lasts until Enter goes on from it" (tries: List<Try>) {
  var game = Game.new(7), is_passed = false
  for attempt in tries {
    act = game.act
    game.stage = run_without(if attempt.is_flop { [:ribs] } else { [] }).stage
    game.proceed()
    while game.phase is :rolling { game.tick() }
    if attempt.is_given_up {
      game.restart()
      continue
    }

    game.proceed()
    game.wait_seconds(2)
    is_passed = is_passed or not attempt.is_flop
    if attempt.ends_by_restart { game.restart() } else { game.proceed() }
    goes_on = is_passed and not attempt.ends_by_restart
    expect game.phase is :playbill
    expect game.act == if goes_on { act.next() else :churchyard } else { act }
    if goes_on { is_passed = false }
  }
}
