// Draws the boards under the stage, and in a dance their light and the cues.
import extra/tui { Frame }
import ./cues { Cue, is_lit }
import ./dance { Dance }
import ./game { Game }
import ./geometry { nearest, stage_width }
import ./layout { boards_row }
import ./palette {
  black, bright_green, bright_red, dark_green, dark_red, inked, ivory, limelight, wood,
}
import ./picture { Ink }
import ./puppet { Direction }

const plank_width = 10

pub fn put_boards(edit frame: Frame, game: Game) {
  shift = nearest(game.stage.rolled)
  for column in 0..stage_width {
    plank = if (column + shift) % plank_width == 0 { "│" } else { " " }
    frame.put(column, boards_row, plank, inked(black, wood))
  }

  if game.phase is :dancing(dance) and not game.is_paused { put_cues(edit frame, dance) }
}

fn put_cues(edit frame: Frame, dance: Dance) {
  // The light has a texture, so that it can still be seen when colors are off.
  for column in 0..stage_width {
    if is_lit(dance.act, column) { frame.put(column, boards_row, "░", inked(ivory, limelight)) }
  }

  for beat, cue in dance.cues {
    column = dance.column(beat)
    (glyph, lit_ink, unlit_ink) = cue_look(cue)
    style = if is_lit(dance.act, column) {
      inked(lit_ink, limelight, bold: true)
    } else {
      inked(unlit_ink, black)
    }

    frame.put(column, boards_row, glyph, style)
  }
}

// Returns a cue's glyph, and its inks in the light and out of it.
fn cue_look(cue: Cue) -> (Str, Ink, Ink) {
  match cue.outcome {
    :waiting => (arrow_glyph(cue.arrow), black, ivory)
    :hit => ("✓", dark_green, bright_green)
    :missed | :lapsed => ("✗", dark_red, bright_red)
  }
}

table arrow_glyph(arrow: Direction) -> Str {
  :left  => "←"
  :right => "→"
  :up    => "↑"
  :down  => "↓"
}
