// What the screen shows, and what each key does.
import extra/term_ui as ui
import extra/tui { Frame }
import ./backdrop { backdrop }
import ./boards { put_boards }
import ./captions { put_captions }
import ./cards { put_card }
import ./game { Game }
import ./geometry { stage_width }
import ./key_codes { drop_late_letters }
import ./layout { screen_rows, stage_top }
import ./paint_bones { paint_puppet, paint_ribbons }
import ./paint_scenery { paint_scenery }
import ./puppet { Direction, ticks_per_second }
import ./skeleton { Skeleton }
import ./stage { Stage }

table keys_for(direction: Direction) -> [tui.Key; 3] {
  :left  => [:left, :char('a'), :char('h')]
  :right => [:right, :char('d'), :char('l')]
  :up    => [:up, :char('w'), :char('k')]
  :down  => [:down, :char('s'), :char('j')]
}

// A letter counts as a capital too, since Caps Lock may be on.
fn is_pressed(key: tui.Key) -> Bool {
  ui.is_pressed(key) or (key is :char(letter) and ui.is_pressed(:char(letter.upper_ascii())))
}

// This runs again after every key or timer, so it changes the state only inside a handler.
pub fn render(edit game: Game) {
  // Only Space or a crash parts a joint, and only a crash, a flat or a hook costs a bone.
  claim never uses Skeleton.scatter except [Game.toggle, Stage.crash]
  claim never uses Skeleton.snag except [Stage.crash, Stage.press_on_flats, stage.steal]

  drop_late_letters()
  ui.with_size((columns, rows) => {
    if columns < stage_width or rows < screen_rows {
      // Without its timer and its keys, the show stands still.
      ui.text("The stage needs a window of {stage_width} by {screen_rows}. Enlarge it, or press q.")
      if is_pressed(:char('q')) { ui.quit() }
    } else {
      handle_events(edit game)
      ui.canvas((edit frame) => {
        frame.put_frame((columns - stage_width) / 2, (rows - screen_rows) / 2, theater(game))
      })
    }
  })
}

fn handle_events(edit game: Game) {
  if is_pressed(:char('q')) {
    if game.is_asking_to_quit { ui.quit() } else { game.ask_to_quit() }
  }

  if is_pressed(:char(' ')) { game.toggle() }
  if is_pressed(:enter) { game.proceed() }
  if is_pressed(:char('r')) { game.restart() }
  if is_pressed(:char('p')) {
    if game.is_paused { game.resume() } else { game.pause() }
  }

  for direction in Direction.all {
    for key in keys_for(direction) {
      if is_pressed(key) { game.steer(direction) }
    }
  }

  if ui.every("tick", 1s / ticks_per_second) { game.tick() }
}

fn theater(game: Game) -> Frame {
  var picture = backdrop(game.act, game.stage.rolled)
  paint_scenery(edit picture, game.stage.scenery)
  paint_puppet(edit picture, game.stage.puppet)
  paint_ribbons(edit picture, game.stage.scenery.ribbons)

  var frame = Frame.new((stage_width, screen_rows))
  picture.put_on(edit frame, stage_top)
  put_boards(edit frame, game)
  put_captions(edit frame, game)
  put_card(edit frame, game)
  frame
}
