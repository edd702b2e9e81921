// What the screen shows, and what each key does.
import extra/term_ui as ui
import extra/tui
import ./game { Game }
import ./paint_bones { paint_puppet }
import ./paint_scenery { paint_scenery }
import ./picture { Picture }
import ./puppet { Direction, ticks_per_second }

table keys_for(direction: Direction) -> [tui.Key; 3] {
  :left  => [:left, :char('a'), :char('h')]
  :right => [:right, :char('d'), :char('l')]
  :up    => [:up, :char('w'), :char('k')]
  :down  => [:down, :char('s'), :char('j')]
}

// This runs again after every key or timer, so it changes the state only inside a handler.
pub fn show(edit game: Game) {
  if ui.is_pressed(:char('q')) { ui.quit() }
  if ui.is_pressed(:char(' ')) { game.toggle() }
  if ui.is_pressed(:enter) { game.proceed() }
  for direction in Direction.all {
    for key in keys_for(direction) {
      if ui.is_pressed(key) { game.steer(direction) }
    }
  }

  if ui.every("tick", 1s / ticks_per_second) { game.tick() }

  ui.canvas((edit frame) => {
    var picture = Picture.new((_, _) => 233)
    paint_scenery(edit picture, game.stage.scenery)
    paint_puppet(edit picture, game.stage.puppet)
    picture.put_on(edit frame, 1)
  })
}
