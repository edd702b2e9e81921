// The lines of text above and below the stage.
import extra/tui { Frame, Run, Style }
import ./acts { Act }
import ./game { Game, Outlook }
import ./geometry { stage_width }
import ./layout {
  boards_row, header_row, jumps_left, keys_row, moves_left, moves_row, progress_left,
  progress_width,
}
import ./moves { Move, best_jump, midair_jump }
import ./palette { black, gray, inked, ivory, red, white, yellow }
import ./picture { Ink }
import ./puppet { ticks_per_second }
import ./skeleton { Skeleton }
import ./stage { Event, Stage }

const news_ticks = 3 * ticks_per_second

pub fn put_captions(edit frame: Frame, game: Game) {
  put_header(edit frame, game)
  put_notice(edit frame, game)
  put_moves(edit frame, game.stage.puppet.skeleton)
  put_line(edit frame, keys_row, key_help(game), inked(gray, black))
}

fn put_line(edit frame: Frame, row: Int, text: Str, style: Style) {
  frame.put(0, row, " ".repeat(stage_width), style)
  put_centered(edit frame, row, text, style)
}

fn put_centered(edit frame: Frame, row: Int, text: Str, style: Style) {
  frame.put((stage_width - text.char_count()) / 2, row, text, style)
}

fn put_header(edit frame: Frame, game: Game) {
  title = " Act {Int(game.act) + 1}/{Act.all.size} {game.act.title}"
  frame.put(0, header_row, title.pad_end(stage_width), inked(yellow, black, bold: true))

  // The scenery rolls on after its last piece, until the strings are drawn in.
  done =
    (game.stage.rolled / game.stage.length * F64(progress_width)).to_int_clamped(0, progress_width)
  bar = "━".repeat(done) + "·".repeat(progress_width - done)
  frame.put(progress_left, header_row, bar, inked(yellow, black))

  money = "Dance {game.dance_worth()}  Target {game.act.target}  Takings {game.takings()} "
  frame.put(stage_width - money.size, header_row, money, inked(money_ink(game.outlook()), black))
}

// Ivory won't do for white here, since in 16 colors it comes out as yellow.
table money_ink(outlook: Outlook) -> Ink {
  :meets_target => white
  :needs_tips   => yellow
  :falls_short  => red
}

// Puts any words that are due in the middle of the boards, over whatever is there.
fn put_notice(edit frame: Frame, game: Game) {
  notice: Text? = match game.phase {
    _ if game.is_asking_to_quit => "Press q again to quit."
    _ if game.is_paused => "Intermission. The audience will wait."
    :rolling => announcement(game.stage)
    else => none
  }

  if notice is some(text) {
    put_centered(edit frame, boards_row, " {text} ", inked(black, yellow, bold: true))
  }
}

fn announcement(now: Stage) -> Text? {
  if now.has_rolled_by() and now.puppet.grip is :wide { return "Draw the strings in to dance!" }
  news = try now.news
  if now.ticks - news.tick < news_ticks { describe(news.event) } else { none }
}

fn describe(event: Event) -> Text {
  match event {
    :crashed(:skull) => "Bonk! The strings fly wide."
    :crashed(bone) => "Crash! There goes the {bone.title}."
    :snagged(bone) => "The scenery snags the {bone.title}!"
    :stolen(bone) => "A hook steals the {bone.title}!"
    :rescued(bone) => "You win back the {bone.title}!"
  }
}

// A move is bright if it can be done now, gray if it could be once the bones were gathered, and
// struck out if it's lost.
fn move_style(is_open: Bool, would_be_open: Bool) -> Style {
  if is_open { return inked(ivory, black, bold: true) }
  if would_be_open { inked(gray, black) } else { Style { ..inked(red, black), strike: true } }
}

fn put_moves(edit frame: Frame, now: Skeleton) {
  gathered = now.gathered()
  plain = inked(gray, black)
  frame.put(0, moves_row, " ".repeat(stage_width), plain)

  jumps = jump_titles(gathered)
  can_jump = best_jump(gathered) is not none
  frame.put(
    jumps_left,
    moves_row,
    jumps,
    move_style(can_jump and jump_titles(now) == jumps, can_jump),
  )

  var runs: List<Run> = [Run { text: "│", style: plain }]
  for move in Move.all {
    style = move_style(move.is_open_to(now), move.is_open_to(gathered))
    runs.extend([Run { text: " ", style: plain }, Run { text: move.title, style }])
  }

  frame.put_row(moves_left, moves_row, runs)
}

fn jump_titles(jumper: Skeleton) -> Text {
  first = best_jump(jumper) else return "Jump"
  if midair_jump(jumper) is some(second) { "{first.title}+{second.title}" } else { first.title }
}

fn key_help(game: Game) -> Text {
  strings = match game.stage.puppet.grip {
    :wide => "Space draw in   ←→↑↓ steer"
    :drawn_in => "Space scatter   ←→ walk   ↑ jump"
  }

  keys: Text = match game.phase {
    _ if game.is_paused => "p or Enter go on"
    :playbill => "{strings}   Enter begin"
    :rolling => "{strings}   p pause"
    :dancing(_) => "←→↑↓ dance   p pause   Enter skip"
    :verdict(_) => "Enter go on"
  }

  "{keys}   r restart   q quit"
}
