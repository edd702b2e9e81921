// What the screen shows, and what each key does.
import extra/term_ui as ui
import extra/tui
import ./paint_bones { paint_puppet }
import ./picture { Picture }
import ./puppet { Direction, Puppet, ticks_per_second }

table keys_for(direction: Direction) -> [tui.Key; 3] {
  :left  => [:left, :char('a'), :char('h')]
  :right => [:right, :char('d'), :char('l')]
  :up    => [:up, :char('w'), :char('k')]
  :down  => [:down, :char('s'), :char('j')]
}

// This runs again after every key or timer, so it changes the state only inside a handler.
pub fn show(edit puppet: Puppet) {
  if ui.is_pressed(:char('q')) { ui.quit() }
  if ui.is_pressed(:char(' ')) { puppet.toggle() }
  for direction in Direction.all {
    for key in keys_for(direction) {
      if ui.is_pressed(key) { puppet.steer(direction) }
    }
  }

  if ui.every("tick", 1s / ticks_per_second) {
    puppet.swing()
    puppet.snap_joint()
  }

  ui.canvas((edit frame) => {
    var picture = Picture.new((_, _) => 233)
    paint_puppet(edit picture, puppet)
    picture.put_on(edit frame, 1)
  })
}
