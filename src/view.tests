// A Session runs the view with no terminal.

test "the screen shows the league's rules" {
  var state = App {}, session = ui.Session.new((80, 24))
  frame = session.render((edit provider) => with ui.View = edit provider { show(edit state) })
  expect frame.text().contains("Major               5:00, ended by 2 power-play goals")
}
