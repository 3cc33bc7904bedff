// A Session runs the view with no terminal.
import ./samples

test "the screen shows the list" {
  var app = App.new("tour", samples.new_tour()), session = ui.Session.new((80, 10))
  frame = session.render((edit provider) => with ui.View = edit provider { show(edit app) })
  expect ui.highlighted_text(frame).words().list()
    == ["1", "Violin", "0.450", "185,000.00", "Strings"]
}
