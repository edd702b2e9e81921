import ./helpers { without }
import ./skeleton { Bone }

// Returns the dance of a skeleton that has lost these bones, at the start of its first move.
pub fn counted_in(lost: [Bone]) -> Dance {
  var dance = Dance.of(without(lost), :churchyard, 1)
  while dance.is_counting_in() { dance.tick() }
  dance
}

test "a dance opens with a count-in of two seconds, in which the puppet stands still" {
  var dance = Dance.of(without(each(List<Bone>(), [:ribs])), :churchyard, 1)
  for _ in 0..2 * ticks_per_second {
    expect dance.is_counting_in() and not dance.is_over()
    expect dance.current() is none and dance.earned() == 0 and dance.pose() == Pose {}
    dance.tick()
  }

  expect not dance.is_counting_in() and dance.current() == :nod
}

test "each move is paid as it ends" {
  var dance = counted_in([:pelvis, :left_arm])
  for (move, earned) in [(Move.nod, 0), (Move.rattle, 2), (Move.wave, 7)] {
    for _ in 0..ticks_per_move {
      expect dance.current() == move and dance.earned() == earned
      dance.tick()
    }
  }

  expect dance.is_over() and dance.current() is none and dance.earned() == 17
}

test "only the moves that there are bones for have cues, two each" {
  (lost, count) = each((List<Bone>(), 20), ([:pelvis, :left_arm], 6), ([:ribs], 2))
  expect counted_in(lost).cues.size == count
}

test "a dance earns the skeleton's pay by its end" (lost: List<Bone>) {
  dancer = without(lost.first_items(3))
  var dance = Dance.of(dancer, :churchyard, 1)
  while not dance.is_over() { dance.tick() }
  expect dance.earned() == moves.pay(dancer)
}

// Returns a whole skeleton's dance, at this tick of its first beat.
fn in_first_beat(act: Act, tick: Int) -> Dance {
  var dance = Dance.of(without([]), act, 1)
  for _ in 0..count_in_ticks + tick { dance.tick() }
  dance
}

fn other_than(arrow: Direction) -> List<Direction> { Direction.all.filter(other => other != arrow) }

test "the right arrow hits just while its cue is in the light, and a wrong one never does" {
  (act, first, last) = each((Act.churchyard, 3, 14), (Act.belfry, 6, 11))
  for tick in 0..ticks_per_beat {
    for arrow in Direction.all {
      var dance = in_first_beat(act, tick)
      is_hit = arrow == dance.cues[0].arrow and first <= tick <= last
      expect dance.answer(arrow) == not is_hit
      expect dance.cues[0].outcome == if is_hit { :hit } else { :missed }
      expect dance.cues[1..].all(cue => cue.outcome is :waiting)
    }
  }
}

test "the first arrow in a beat decides its cue, for good" {
  var dance = in_first_beat(each(Act.churchyard, Act.belfry), 8)
  right = dance.cues[0].arrow
  wrong = each(other_than(right))
  (first, second, outcome) =
    each((wrong, right, cues.Outcome.missed), (right, wrong, cues.Outcome.hit))
  _ = dance.answer(first)
  dance.tick()
  expect not dance.answer(second)
  while not dance.is_over() {
    expect dance.cues[0].outcome == outcome
    dance.tick()
  }
}

test "arrows do nothing in the count-in, or once the dance is over" {
  var dance = Dance.of(without([:ribs]), :churchyard, 1)
  for _ in 0..count_in_ticks + ticks_per_move + 5 {
    if dance.is_counting_in() or dance.is_over() {
      var answered = copy dance
      expect not answered.answer(Direction.all[dance.ticks.floor_mod(4)])
      expect answered == dance
    }

    dance.tick()
  }
}
