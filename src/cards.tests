import ./geometry { stage_width }
import ./layout { screen_rows }
import ./puppet
import ./screen { Screen, painted }

// Returns the card alone, on a screen of dots.
fn card_of(game: Game) -> Screen {
  var frame = Frame.new((stage_width, screen_rows))
  for row in 0..screen_rows { frame.put(0, row, ".".repeat(stage_width), Style {}) }
  put_card(edit frame, game)
  Screen.of(frame, stage_top, [])
}

test "only the cells of the card that a bone is in give way, and the card shows around the bone" {
  var game = Game.new(1)
  clear = card_of(game)
  if each(false, true) { game.toggle() }
  for _ in 0..each(5, 8) { game.steer(:right) }
  for _ in 0..puppet.ticks_per_second { game.tick() }

  covered = card_of(game)
  bones = painted((edit canvas) => paint_free_bones(edit canvas, game.stage.puppet))
  for x in 0..stage_width {
    for y in 0..2 * stage_rows {
      is_on_card = clear.cell(x, y).style.background == :numbered(card_ink)
      if not is_on_card or (bones.pixel(x, y) is none and bones.pixel(x, y ^ 1) is none) {
        expect covered.cell(x, y) == clear.cell(x, y)
      } else if bones.pixel(x, y) is none {
        expect covered.color(x, y) == :numbered(card_ink)
      }
    }
  }
}
