// A Session runs the view with no terminal.

test "the skeleton stands on the stage" {
  var session = ui.Session.new((80, 24))
  frame = session.render((edit provider) => with ui.View = edit provider { show(Pose {}) })
  expect frame.text().contains("▀▀▀█▀▀▀")
}
