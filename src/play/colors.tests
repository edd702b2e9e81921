// The screen on a terminal that has few colors.
import random
import extra/tui { Frame }
import ../acts { Act }
import ../autopilot { cue_on_mark }
import ../game { run_without }
import ../moves { pay }
import ../screen { basic_name, in_16_colors }
import ../skeleton { Bone }
import ../view { frame_of, seat_without }

// Returns the colors of the header's figures and of their background, on a terminal that has 16.
fn figures_in_16_colors(frame: Frame) -> (Text, Text) {
  header = in_16_colors(frame).runs()[0]
  figures = header.first_where(run => run.text.contains("Target")) else panic("it has no target")
  (basic_name(figures.style.color), basic_name(figures.style.background))
}

// Returns the words and signs that have the same color as their background.
fn unreadable(frame: Frame) -> List<Text> {
  runs = frame.runs().flat_map(row => copy row)
  written =
    runs.filter(run => run.text.chars.any(glyph => glyph is not ' ' | '▀'..='▓' | '⠁'..='⣿'))
  written.filter_map(run => {
    if basic_name(run.style.color) == basic_name(run.style.background) { run.text } else { none }
  })
}

test "in 16 colors, the header's figures are white, yellow or red, on none of those" {
  (lost, figures, color) = each(
    (List<Bone>(), "Dance 100  Target 25", "white"),
    ([:pelvis, :left_arm], "Dance 17  Target 25", "yellow"),
    ([:ribs], "Dance 2  Target 25", "red"),
  )

  var seat = seat_without(lost)
  (ink, behind) = figures_in_16_colors(seat.frame())
  expect seat.screen().contains(figures) and ink == color
  expect behind is not "white" | "yellow" | "red"
}

test "in 16 colors, all the text of a try can be read, and the header's states stay apart" (
  act: Act,
  lost: List<Bone>,
  seed: u64,
) {
  var game = run_without(lost.first_items(3), act, seed), rng = random.new(seed)
  while game.phase is not :verdict(_) {
    // Frames are slow to read back, so this looks at a sample of them.
    for _ in 0..rng.below(120) {
      if cue_on_mark(game) is some((_, arrow)) and rng.below(4) > 0 { game.steer(arrow) }
      game.tick()
    }

    var shown = copy game
    match rng.below(8) {
      0 => shown.ask_to_quit()
      1 => shown.restart()
      else => {}
    }

    frame = frame_of(shown)
    expect unreadable(in_16_colors(frame)) == []
    prices = pay(shown.stage.puppet.skeleton.gathered())
    (color, behind) = figures_in_16_colors(frame)
    expect (color == "white") == (prices + shown.tips() >= act.target)
    expect (color == "red") == (prices + shown.best_tips() < act.target)
    expect color is "white" | "yellow" | "red" and behind is not "white" | "yellow" | "red"
  }
}
