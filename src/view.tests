// A Session runs the view with no terminal.

test "an arrow key spends a drop at the next tick" {
  var app = App(1), session = ui.Session.new((80, 24))
  session.send_keys("\x1b[D")
  _ = session.render((edit provider) => with ui.View = edit provider { show(edit app) })
  session.advance(50ms)
  frame = session.render((edit provider) => with ui.View = edit provider { show(edit app) })
  expect frame.text().contains("Drops: 119")
}
