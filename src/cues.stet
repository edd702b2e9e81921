// The arrows that slide along the boards in a dance, and the light that they pass through.
import random
import ./acts { Act }
import ./puppet { Direction, mark_column }

pub const ticks_per_beat = 18
pub const beats_per_move = 2

// A cue lapses if it leaves the light unanswered. That's a miss too, but no arrow has been pressed
// in its beat yet.
pub type Outcome = waiting | hit | missed | lapsed

pub data Cue { arrow: Direction, outcome: Outcome = :waiting }

table arrows(act: Act) -> List<Direction> {
  :churchyard => [:left, :right]
  else        => [:left, :right, :up, :down]
}

// In columns.
table light_width(act: Act) -> Int {
  :churchyard       => 12
  :crypt            => 10
  :library or :ship => 8
  :belfry           => 6
}

pub fn draw_cues(act: Act, count: Size, seed: u64) -> List<Cue> {
  claim result.size == count and every cue in result { cue.outcome is :waiting }

  var rng = random.new(seed)
  List.filled_by(count, _ => {
    Cue { arrow: rng.choice(arrows(act)) else panic("every act has arrows") }
  })
}

// Returns where a cue is at this tick of its beat. The tick is negative before the beat begins.
pub fn cue_column(tick: Int) -> Int { mark_column + ticks_per_beat / 2 - 1 - tick }

fn light_left(act: Act) -> Int { mark_column - light_width(act) / 2 }

pub fn is_lit(act: Act, column: Int) -> Bool {
  light_left(act) <= column < light_left(act) + light_width(act)
}

pub fn is_past_light(act: Act, column: Int) -> Bool { column < light_left(act) }

// The ticks of its beat in which a cue is in the light, written out apart from the light's width.
pub spec fn lit_ticks(act: Act) -> (Int, Int) {
  match act {
    :churchyard => (3, 14)
    :crypt => (4, 13)
    :library | :ship => (5, 12)
    :belfry => (6, 11)
  }
}

pub proof fn is_lit_for_middle_of_beat(act: Act, tick: Int) {
  claim is_lit(act, cue_column(tick)) == (lit_ticks(act).0 <= tick <= lit_ticks(act).1)
}

test "a cue is in the light for the middle of its beat" {
  (act, first, last) = each(
    (Act.churchyard, 3, 14),
    (Act.crypt, 4, 13),
    (Act.library, 5, 12),
    (Act.ship, 5, 12),
    (Act.belfry, 6, 11),
  )

  for tick in -100..100 {
    expect is_lit(act, cue_column(tick)) == (first <= tick <= last)
    expect is_past_light(act, cue_column(tick)) == (tick > last)
  }
}

test "the first act's cues are Left and Right, and the others use all four arrows" {
  act = each(Act.all)
  drawn = Set.of(draw_cues(act, 200, 1).map(cue => cue.arrow))
  expect drawn.has(:left) and drawn.has(:right)
  expect drawn.size == if act is :churchyard { 2 } else { 4 }
}
