// A Session runs the view with no terminal.

fn render(edit session: ui.Session, edit game: Game) -> Text {
  session.render((edit provider) => with ui.View = edit provider { show(edit game) }).text()
}

test "the skeleton stands on the stage" {
  var session = ui.Session.new((80, 24)), game = Game.new(1)
  expect render(edit session, edit game).contains("▀▀▀█▀▀▀")
}

test "Space spreads the strings, and an arrow or a letter steers" {
  var session = ui.Session.new((80, 24)), game = Game.new(1)
  session.send_keys(" " + each("\x1b[A", "w", "k"))
  _ = render(edit session, edit game)
  expect game.stage.puppet.grip is :wide and game.stage.puppet.aim.y == 16.0
}
