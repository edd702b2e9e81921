// A plain model of a dance's rules, which shares no code or numbers with them.
import random
import ./acts { Act }
import ./game { Game, run_without }
import ./moves { Move }
import ./puppet { Direction }
import ./skeleton { Bone }

const prices = [2, 5, 8, 5, 10, 10, 10, 15, 15, 20]
const tips = [1, 3, 4, 3, 5, 5, 5, 8, 8, 10]
const lit_ticks = [(3, 14), (4, 13), (5, 12), (5, 12), (6, 11)]
const targets = [25, 35, 45, 50, 60]

type Model {
  act: Act,
  routine: List<Move>,
  arrows: List<Direction>,
  // Whether the first arrow hit, for each beat that has had one.
  answers: Map<Int, Bool> = Map(),
  ticks: Int = -60,
  is_paused: Bool = false,
  is_over: Bool = false,
}

fn Model.tick(edit self) {
  if @is_paused or @is_over { return }
  @ticks += 1
  @is_over = @ticks == 36 * @routine.size
}

fn Model.press(edit self, arrow: Direction) {
  beat = @ticks / 18
  if @is_paused or @is_over or @ticks < 0 or @answers.has(beat) { return }
  (first, last) = lit_ticks[Int(@act)]
  @answers[beat] = arrow == @arrows[beat] and first <= @ticks % 18 <= last
}

fn Model.enter(edit self) {
  if @is_paused { @is_paused = false } else { @is_over = true }
}

fn Model.is_hit(self, beat: Int) -> Bool { @answers.get(beat) == true }

fn Model.is_ahead(self, beat: Int) -> Bool {
  not @is_over and not @answers.has(beat) and @ticks <= 18 * beat + lit_ticks[Int(@act)].1
}

// Adds up the tips of the moves whose two beats both count.
fn Model.tips_where(self, counts: fn(Int) -> Bool) -> Int {
  var total = 0
  for at, move in @routine {
    if counts(2 * at) and counts(2 * at + 1) { total += tips[Int(move)] }
  }

  total
}

fn expect_same(game: Game, model: Model) {
  earned = model.tips_where(beat => model.is_hit(beat))
  worth = model.routine.sum(move => prices[Int(move)]) + earned
  expect game.tips() == earned and game.pay_and_tips() == worth
  expect game.best_tips() == model.tips_where(beat => model.is_hit(beat) or model.is_ahead(beat))
  expect game.is_paused == model.is_paused and (game.phase is :verdict(_)) == model.is_over
  expect game.takings()
    == if model.is_over and worth >= targets[Int(model.act)] { worth } else { 0 }
}

test "whatever is pressed in a dance, it earns what the model does" (
  lost: List<Bone>,
  act: Act,
  seed: u64,
) {
  var game = run_without(lost.first_items(3), act, seed), rng = random.new(seed)
  while game.phase is :rolling { game.tick() }
  :dancing(dance) = copy game.phase else panic("a run ends in a dance")
  var model = Model { act, routine: dance.routine, arrows: dance.cues.map(cue => cue.arrow) }
  while not model.is_over {
    right = model.arrows[max(model.ticks, 0) / 18]
    match rng.below(1000) {
      0 => {
        game.proceed()
        model.enter()
      }
      1..=10 => {
        if model.is_paused { game.proceed() } else { game.pause() }
        model.is_paused = not model.is_paused
      }
      11..=20 => game.toggle()
      21..=130 => {
        arrow = if rng.below(5) > 0 { right } else { Direction.all[rng.below(4)] }
        game.steer(arrow)
        model.press(arrow)
      }
      else => {
        game.tick()
        model.tick()
      }
    }

    expect_same(game, model)
  }
}
