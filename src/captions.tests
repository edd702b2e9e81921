import ./helpers { without }
import ./layout { screen_rows }
import ./scenery { Scenery, gravestone, lost_property }
import ./screen { hue }
import ./skeleton { Bone }

type Look = bright | dim | struck_out

fn look(style: Style) -> Look {
  if style.strike { return :struck_out }
  if hue(style.color) is :white { :bright } else { :dim }
}

// Returns the words under the stage that have this look, from left to right.
fn words(dancer: Skeleton, wanted: Look) -> Text {
  var frame = Frame.new((stage_width, screen_rows))
  put_moves(edit frame, dancer)
  runs = frame.runs()[moves_row].filter(run => look(run.style) == wanted)
  all_words = runs.flat_map(run => run.text.words().map(word => "{word}"))
  all_words.filter(word => word != "│").join(" ")
}

fn scattered(take dancer: Skeleton) -> Skeleton {
  dancer.scatter()
  dancer
}

test "the jumps and moves that are left are bright, and the lost ones are struck out" {
  (lost, left, gone) = each(
    (
      List<Bone>(),
      "Leap+Flap Nod Rattle Sway Shrug Wave Knock Kick Jazz hands Can-can Macabre",
      "",
    ),
    ([:left_hand], "Leap Nod Rattle Sway Shrug Wave Knock Kick Can-can", "Jazz hands Macabre"),
    ([:right_shin], "Hop+Flap Nod Rattle Sway Shrug Wave Knock Kick Jazz hands", "Can-can Macabre"),
    (
      [:left_arm, :left_thigh, :right_shin],
      "Bounce Nod Rattle Sway Wave",
      "Shrug Knock Kick Jazz hands Can-can Macabre",
    ),
    ([:pelvis], "Flap+Flap Nod Rattle Shrug Wave Jazz hands", "Sway Knock Kick Can-can Macabre"),
    ([:ribs], "Nod", "Jump Rattle Sway Shrug Wave Knock Kick Jazz hands Can-can Macabre"),
  )

  dancer = without(lost)
  expect words(dancer, :bright) == left
  expect words(dancer, :dim) == ""
  expect words(dancer, :struck_out) == gone
}

test "scattering dims what can be gathered again, and strikes out nothing more" {
  dancer = scattered(without([:left_hand, :right_shin]))
  expect words(dancer, :bright) == "Nod"
  expect words(dancer, :dim) == "Hop Rattle Sway Shrug Wave Knock Kick"
  expect words(dancer, :struck_out) == "Jazz hands Can-can Macabre"
}

test "whichever bones are lost, just the moves that can't be gathered are struck out" (
  lost: List<Bone>,
) {
  dancer = without(lost.first_items(4))
  gone = Move.all.filter(move => not move.is_open_to(dancer)).map(move => move.title).join(" ")
  struck = words(each(dancer, scattered(dancer)), :struck_out)
  expect struck == if best_jump(dancer) is none { "Jump {gone}" } else { gone }
}

test describe {
  :crashed(:skull)     => "Bonk! The strings fly wide."
  :crashed(:ribs)      => "Crash! There goes the ribcage."
  :snagged(:left_shin) => "The scenery snags the left shin!"
  :stolen(:right_arm)  => "A hook steals the right arm!"
  :rescued(:pelvis)    => "You win back the pelvis!"
}

test "news is shown for three seconds" {
  var now = Act.churchyard.stage(1)
  while now.news is none { now.tick() }
  now.scenery.flats.clear()
  for _ in 0..3 * ticks_per_second {
    expect announcement(now) is not none
    now.tick()
  }

  expect announcement(now) is none
}

test "a shin that's lost on a gravestone is won back from a ribbon" {
  laid = Scenery { flats: [gravestone(80.0)], ribbons: lost_property(200.0) }
  var now = Stage.new(laid, 20.0, length: 400.0), heard = List<Text>()
  while now.news is none { now.tick() }
  expect announcement(now) == "Crash! There goes the right shin."
  for _ in 0..2 * ticks_per_second { now.tick() }
  now.toggle()
  for _ in 0..10 * ticks_per_second {
    now.tick()
    if announcement(now) is some(text) { heard.push_unique(text) }
  }

  expect heard == ["Crash! There goes the right shin.", "You win back the right shin!"]
  expect now.puppet.skeleton.is_whole()
}
