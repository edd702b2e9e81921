// The colors of all that's around the stage: the captions, the boards and the cards.
import extra/tui { Style }
import ./picture { Ink }

pub const black: Ink = 16
pub const gray: Ink = 246
pub const ivory: Ink = 230
pub const white: Ink = 231
pub const yellow: Ink = 220
pub const red: Ink = 167

pub const wood: Ink = 94
pub const limelight: Ink = 229

// A cue that has been decided is dark in the light, and bright out of it.
pub const dark_green: Ink = 28
pub const bright_green: Ink = 83
pub const dark_red: Ink = 160
pub const bright_red: Ink = 203

pub fn inked(ink: Ink, behind: Ink, bold: Bool = false) -> Style {
  Style { color: :numbered(ink), background: :numbered(behind), bold }
}
