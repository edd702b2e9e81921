// Keys whose codes come in parts, as they can on a poor link.
import ../puppet { ticks_per_second }
import ../view { Part, Seat, game_at, is_alike, keys_of_play }

const all_letters = "abcdefghijklmnopqrstuvwxyzABCDEFGHIJKLMNOPQRSTUVWXYZ"

// How terminals begin the codes of arrows and function keys, with Ctrl or Alt or without.
const openings = ["\x1b[", "\x1bO", "\x1b[1;5", "\x1bO5", "\x1b[[", "\x1b\x1b["]

data SlowKey { opening: u8, letter: u8, wait_at: u8, more_waits: u8, then: u8? }

// Sends a key's code with a long wait before byte `at`, and before each byte whose bit is set.
fn Seat.press_slowly(edit self, code: Str, at: Int, more_waits: u8 = 0) {
  var sent = 0
  for next in 1..=code.size {
    if next == at or next == code.size or (more_waits >> next) & 1 == 1 {
      _ = @press(code[sent..next])
      sent = next
    }
  }
}

// The twin gets just the keys of play that come between the slow ones.
test "no code that comes in parts acts as a letter, or takes away the key after it" (
  part: Part,
  keys: List<SlowKey>,
) {
  set_time_limit(120s)
  var seat = Seat.at(game_at(part)), twin = Seat.at(seat.game)
  for key in keys {
    letter = all_letters[key.letter % all_letters.size]
    code = "{openings[key.opening % openings.size]}{Char(letter)}"
    seat.press_slowly(code, at: code.size - 1 - key.wait_at % 2, key.more_waits)
    expect is_alike(seat.game, twin.game) and not seat.session.has_quit()

    number = key.then else continue
    next = keys_of_play()[number % keys_of_play().size]
    _ = (seat.press(next), twin.press(next))
    expect is_alike(seat.game, twin.game)
  }
}

test "a late D doesn't walk right, however its code began, even with Ctrl held" {
  var seat = Seat()
  _ = seat.press(each(openings))
  _ = seat.press("D")
  expect seat.game.stage.puppet.aim.x == 24.0
}

test "a slow F2 ends in Q, but doesn't quit, even at the question or in a small window" {
  var seat = Seat(each((80, 24), (60, 20)))
  seat.game.ask_to_quit()
  seat.press_slowly("\x1bOQ", at: each(1, 2))
  expect not seat.session.has_quit()
  _ = seat.press("Q")
  expect seat.session.has_quit()
}

test "an arrow's letter is no letter of play even after ten seconds and a resize" {
  var seat = Seat()
  _ = seat.press("\x1b[")
  seat.session.resize((60, 20))
  _ = seat.tick_by_timer(10 * ticks_per_second)
  seat.session.resize((80, 24))
  _ = seat.screen()
  _ = seat.press("D")
  expect seat.game.stage.puppet.aim.x == 24.0
}

test "a letter of play still works after Esc alone, a [ or an O alone, or a code that has ended" {
  var seat = Seat()
  before = each("\x1b", "[", "O", "\x1bx[", "\x1b[3~", "\x1b[Z")
  if each(false, true) {
    for glyph in before.chars { _ = seat.press("{glyph}") }
  } else {
    _ = seat.press(before)
  }

  _ = seat.press("d")
  expect seat.game.stage.puppet.aim.x == 28.0
}
