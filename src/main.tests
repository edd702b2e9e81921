// These tests run the real main on a fake terminal. Time is simulated, so waiting takes no time.
import sockets { FakeSignals }
import system { FakeEnv, FakeLog, FakeStdin, FakeStdout }
import unix { FakeTerminal }
import extra/tui
import ./autopilot { play_to_dance }
import ./puppet
import ./screen { Screen }

with Env = FakeEnv.new(),
  Log = FakeLog.new(),
  Signals = FakeSignals.new(),
  Stdin = FakeStdin { input: [], stays_open: true },
  Stdout, Console = FakeStdout.new(),
  Terminal = FakeTerminal.new()

test "a second q quits, and the terminal is put back" {
  // If a q were lost, the program would rightly keep running.
  run_as_written()
  Stdin.after(2s, "qq")
  expect main() == 0 and Terminal.mode is :normal
  expect Stdout.out.contains("█")
}

test "a second Q quits on the playbill or in a run, and the first if the window is too small" {
  run_as_written()
  (keys, columns, shown) = each(("", 80, "Enter begin"), ("\r", 80, "p pause"), ("", 79, "Enlarge"))
  Terminal.columns = columns
  Stdin.after(1s, keys)
  Stdin.after(2s, if columns == 80 { "QQ" } else { "Q" })
  Stdin.after(3s, "\x03")  // If the Q is ignored, this ends the test with another status.
  expect main() == 0 and Stdout.out.contains(shown)
}

test "Ctrl-C quits at once, whether or not q has asked, and isn't a success" {
  run_as_written()
  Stdin.after(1s, each("\x03", "q\x03"))
  expect main() == 130
}

test "the terminal is put back after SIGTERM" {
  run_as_written()  // If the signal were lost, the program would rightly keep running.
  Signals.after(1s, :term)
  _ = main()
  expect Terminal.mode is :normal and Signals.exit_signal == :term
}

test "without a terminal, the program says that it can't use one, and fails" {
  Terminal.attached = false
  expect main() == 1 and Log.lines.any(line => line.contains("can't use the terminal"))
}

test "an act runs on the clock, from the playbill to the verdict" {
  run_as_written()
  set_time_limit(120s)
  Stdin.after(1s, " \r")
  Stdin.after(50s, " ")
  Stdin.after(65s, "qq")
  expect main() == 0
  expect Stdout.out.contains("Draw the strings in to dance!") and Stdout.out.contains("Boo!")
}

// Returns all that's drawn in a run that lasts until the first gap is on the stage.
fn opening() -> List<u8> {
  start = Stdout.out.size
  Stdin.after(1s, "\r")
  Stdin.after(3s, "qq")
  expect main() == 0
  copy Stdout.out[start..]
}

test "each run lays out its scenery from a random seed" {
  run_as_written()

  // The first gap has just two possible heights, and seeds 1 and 6 choose different ones.
  openings = [1, 1, 6].map(seed => {
    Random.below.answer_next(seed)
    opening()
  })

  expect openings[0] == openings[1] and openings[0] != openings[2]
}

test "a left arrow that comes in two parts never walks right, and a D after it does" {
  run_as_written()
  (first, rest) = each(("\x1b", "[D"), ("\x1b[", "D"), ("\x1b", "OD"), ("\x1bO", "D"))
  Stdin.after(1s, first)
  Stdin.after(1s + each(60ms, 100ms, 500ms), rest)
  (typed, steps) = each(("", 0.0), ("D", 1.0))
  Stdin.after(1600ms, typed)
  Stdin.after(1700ms, "\x03")

  var game = Game.new(1)
  start = game.stage.puppet.aim.x
  expect run_on_screen(edit game) is :interrupted
  expect game.stage.puppet.aim.x == start + steps * puppet.step
}

test "Space ends the wait for a code's letter and scatters the bones, and a d after it steers" {
  run_as_written()
  Stdin.after(1s, "\x1b[")
  Stdin.after(1300ms, " ")
  Stdin.after(1400ms, "d")
  Stdin.after(1500ms, "\x03")

  var game = Game.new(1)
  expect run_on_screen(edit game) is :interrupted
  expect game.stage.puppet.grip is :wide and game.stage.puppet.aim.x == 28.0
}

// Returns what the terminal showed just before the program put it back.
fn last_frame() -> tui.Frame {
  leave_full_screen = "\x1b[?1049l"
  var pane = tui.Pane.new(80, 24, 0)
  _ = pane.push(Stdout.out.cut_bytes(leave_full_screen).0)
  pane.frame(0)
}

test "with NO_COLOR, no cell has a color, and the light can still be seen" {
  run_as_written()
  Env.vars["NO_COLOR"] = "1"
  Stdin.after(500ms, "\x03")

  var game = Game.new(1)
  play_to_dance(edit game)
  expect run_on_screen(edit game) is :interrupted
  for row in last_frame().runs() {
    expect row.all(run => run.style.color is :usual and run.style.background is :usual)
  }

  for column, cell in Screen.of(last_frame(), stage_top: 1, backdrop: []).boards() {
    expect (cell.glyph == '░') == (18 <= column <= 29)
  }
}
