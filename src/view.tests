// A Session runs the view with no terminal.
import ./helpers { world_of }

test "the timeline lists scenes in story order" {
  var app = App.new(world_of(["scene 2-1-1, Later\nscene 1-1-1 9:30, Sooner"]))
  var session = ui.Session.new((80, 24))
  frame = session.render((edit provider) => with ui.View = edit provider { show(edit app) })
  expect ui.highlighted_text(frame).words().list() == ["1-01-01", "09:30", "Sooner", "1.story"]
  expect frame.text().contains("Later")
}
