// The card that stands on the stage before and after a run.
import extra/tui { Frame, Style }
import ./acts { Act }
import ./dance { Dance }
import ./game { Game }
import ./layout { card_left, stage_top }
import ./moves { Move }
import ./paint_bones { paint_free_bones }
import ./palette { black, gray, inked, ivory, red, yellow }
import ./picture { Ink, Picture, stage_rows }

const text_width = 30
const card_ink: Ink = black

type Line { text: Text, style: Style }

fn heading(text: Str) -> Line { Line { text, style: inked(yellow, card_ink, bold: true) } }

fn line(text: Str, ink: Ink = ivory) -> Line { Line { text, style: inked(ink, card_ink) } }

fn priced(name: Str, coins: Str) -> Text { name + coins.pad_start(text_width - name.size) }

table advice(act: Act) -> Str {
  :churchyard => "Scatter to slip through gaps.\nDraw in to rejoin the bones.\nHooks steal only loose ones.\nWhatever's left has to dance.\nGreen bones can be won back."
  :crypt      => "Some gaps hide a hook.\nLeap the gravestones, and\npress ↑ again to flap."
  :library    => "The shelves won't keep still.\nLet the last bone through\nbefore you draw in."
  :ship       => "The gaps are tighter at sea.\nLose an arm, and its hand\nhas nothing to rejoin."
  :belfry     => "The last act is the fastest.\nBreak a leg!"
}

pub fn put_card(edit frame: Frame, game: Game) {
  lines = match game.phase {
    :rolling => return
    :playbill => playbill(game)
    :dancing(dance) =>
      tally(dance, dance.danced(), dance.current(), dance.earned()) + count_in(dance)
    :verdict(dance) =>
      tally(dance, Move.all, none, game.pay_and_tips()) + verdict(game) + way_on(game)
  }

  // A tally starts at the top, so that it stays put when the verdict is added.
  is_tally = game.phase is :dancing(_) | :verdict(_)
  top = if is_tally { 1 } else { (stage_rows - lines.size) / 2 - 1 }
  var card = printed_card(lines)

  // The bones that aren't snagged stand in front of it.
  var bones = Picture.new((_, _) => card_ink)
  paint_free_bones(edit bones, game.stage.puppet)
  bones.put_pixels_on(edit card, card_left, top)
  frame.put_frame(card_left, stage_top + top, card)
}

fn printed_card(lines: [Line]) -> Frame {
  var card = Frame.new((text_width + 4, lines.size + 2))
  border = inked(yellow, card_ink)
  rule = "─".repeat(text_width + 2)
  card.put(0, 0, "╭{rule}╮", border)
  for at, each_line in lines {
    card.put(0, 1 + at, "│{" ".repeat(text_width + 2)}│", border)
    indent = (text_width - each_line.text.char_count()) / 2
    card.put(2 + indent, 1 + at, each_line.text, each_line.style)
  }

  card.put(0, 1 + lines.size, "╰{rule}╯", border)
  card
}

fn playbill(game: Game) -> List<Line> {
  act = game.act
  goal = if game.has_passed_act() {
    "Passed. Your best is {game.best_earlier_try}."
  } else {
    "Earn {act.target} coins to go on."
  }

  var lines: List<Line> = [heading("B O N E S   on   S T R I N G S"), line("")]
  lines.extend([heading("Act {Int(act) + 1}: {act.title}"), line("")])
  lines.append(advice(act).lines().map(text => line(text)))
  lines.extend([line(""), line(goal, yellow), line("")])
  lines.extend([line("Try the strings, and then", gray), line("press Enter to begin.", gray)])
  lines
}

fn tally(dance: Dance, danced: [Move], current: Move?, earned: Int) -> List<Line> {
  var lines: List<Line> = [heading("The Dance")]
  for move in Move.all {
    tip = if dance.is_tipped(move) { " +{move.tip()}" } else { "" }
    price = priced(move.title, "{move.coins}{tip}")
    lines.push(
      if not dance.routine.has(move) {
        line(priced(move.title, "no bones for it"), red)
      } else if move == current {
        Line { text: price, style: Style { ..heading("").style, reverse: true } }
      } else if danced.has(move) {
        line(price)
      } else {
        line(priced(move.title, ""), gray)
      }
    )
  }

  lines.push(heading(priced("Coins", "{earned}")))
  lines
}

fn count_in(dance: Dance) -> List<Line> {
  if dance.is_counting_in() {
    [line(""), line("Press each arrow in the light.", yellow)]
  } else {
    []
  }
}

fn verdict(game: Game) -> List<Line> {
  if not game.has_met_target() {
    return [
      line(""),
      line("Boo! The house wanted {game.act.target}.", red),
      line("These coins aren't kept.", red),
    ]
  }

  cheer = if game.stage.puppet.skeleton.is_whole() { "A standing ovation!" } else { "Bravo!" }
  note = line(if game.best_earlier_try > 0 { "Only your best try is paid." } else { "" }, gray)
  [note, heading(cheer)]
}

fn way_on(game: Game) -> List<Line> {
  match game.way_on() {
    :same_act => [line("Enter plays the act again.", gray)]
    :next_act(next) => [line("Next: {next.title}", gray)]
    :the_end => [
      heading("The End. Takings: {game.takings()} coins"),
      line("Enter starts a new show.", gray),
    ]
  }
}

test "the advice fits on the card" {
  expect advice(each(Act.all)).lines().all(text => text.char_count() <= text_width)
}
