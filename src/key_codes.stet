// A terminal sends an arrow as a code, such as Esc [ D for ←. If a poor link delivers that in
// parts, term_ui stops waiting and reports them as keys of their own, and D would steer right.
import extra/term_ui as ui
import extra/tui

const escape: u8 = 0x1b

type Progress = between_codes | after_escape | in_code

// term_ui keeps a component's state as bytes.
fn to_bytes(progress: Progress, edit kept: List<u8>) { kept.push(u8(Int(progress))) }

fn from_bytes(kept: [u8]) -> Progress? { Progress.all.get(try kept.first()) }

table advance(progress: Progress, byte: u8) -> Progress {
  _             | key_codes.escape        => :after_escape
  :after_escape | '[' or 'O'              => :in_code
  :in_code      | '0'..='9' or ';' or '[' => :in_code
  _             | _                       => :between_codes
}

// Returns the bytes of an event that could be a part of a code.
fn part_of_code(event: tui.Event) -> List<u8>? {
  match event {
    :key(:escape, _) => [escape]
    :key(:char(typed), :plain) => copy "{typed}".bytes
    :key(:char(typed), :alt) => concat([[escape], "{typed}"])
    :unknown(sent) => sent
    else => none
  }
}

// Returns whether the event is the letter that ends a code.
fn Progress.follow(edit self, event: tui.Event) -> Bool {
  is_last_letter = self is :in_code and event is :key(:char('a'..='z' | 'A'..='Z'), :plain)
  match part_of_code(event) {
    some(part) => for byte in part { self = advance(self, byte) }
    none => self = :between_codes
  }

  is_last_letter
}

// Keeps the letter at the end of a code from the rest of the view, however late it comes. Call
// this before anything else looks for a key.
pub fn drop_late_letters() {
  ui.with_state("key code", "", Progress.between_codes, from_bytes, to_bytes, (edit progress) => {
    // Unlike `intercept_keys`, this also gets a code that was cut off after its digits.
    ui.on_event(event => progress.follow(event))
  })
}
