// A Session runs the view with no terminal.
import ./customs_list

test "the screen shows the list" {
  (items, packing) = customs_list.read_csv("number,description,weight,value\n1,Harp,37,34000\n")
  var app = App { items, packing }, session = ui.Session.new((80, 10))
  frame = session.render((edit provider) => with ui.View = edit provider { show(edit app) })
  expect ui.highlighted_text(frame).words().list() == ["1", "Harp", "37.000", "34,000.00", "loose"]
}
