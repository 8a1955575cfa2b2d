test "the watch begins with every sector combined" {
  var session = ui.Session.new((80, 24))
  frame = session.render((edit provider) => with ui.View = edit provider { show(App.new()) })
  expect frame.text().contains("{each(Sector.all).code} ALL")
}
