// A Session runs the view with no terminal.

test "the instrument's tables fit on a standard screen" {
  var session = ui.Session.new((80, 24))
  frame = session.render((edit provider) => with ui.View = edit provider { show() })
  expect frame.text().contains("90,000 e-")
  expect frame.text().contains("8 s after each exposure, except in a stare")
}
