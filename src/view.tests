// A Session runs the view with no terminal.

fn render(edit session: ui.Session, edit puppet: Puppet) -> Text {
  session.render((edit provider) => with ui.View = edit provider { show(edit puppet) }).text()
}

test "the skeleton stands on the stage" {
  var session = ui.Session.new((80, 24)), puppet = Puppet.new()
  expect render(edit session, edit puppet).contains("▀▀▀█▀▀▀")
}

test "Space spreads the strings, and an arrow or a letter steers" {
  var session = ui.Session.new((80, 24)), puppet = Puppet.new()
  session.send_keys(" " + each("\x1b[A", "w", "k"))
  _ = render(edit session, edit puppet)
  expect puppet.grip is :wide and puppet.aim.y == 16.0
}
