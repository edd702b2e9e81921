// A Session runs the view with no terminal.
import ./scenery { Scenery }

fn render(edit session: ui.Session, edit stage: Stage) -> Text {
  session.render((edit provider) => with ui.View = edit provider { show(edit stage) }).text()
}

test "the skeleton stands on the stage" {
  var session = ui.Session.new((80, 24)), stage = Stage.new(Scenery {}, 20.0, length: 200.0)
  expect render(edit session, edit stage).contains("▀▀▀█▀▀▀")
}

test "Space spreads the strings, and an arrow or a letter steers" {
  var session = ui.Session.new((80, 24)), stage = Stage.new(Scenery {}, 20.0, length: 200.0)
  session.send_keys(" " + each("\x1b[A", "w", "k"))
  _ = render(edit session, edit stage)
  expect stage.puppet.grip is :wide and stage.puppet.aim.y == 16.0
}
