// What the authors wrote: the scenes of all their books, in one timeline.
import ./date { Date }

// Where something was written.
pub data Place { file: Text, line: Int }

pub Place is Shown {
  fn text(self) -> Text { "{@file}:{@line}" }
}

pub data Scene { date: Date, title: Text, book: Text, place: Place }

pub type World { pub readonly scenes: List<Scene> }

pub fn World.new(take scenes: List<Scene>) -> World {
  // The second sort is stable, so the first settles its ties, whatever order the files came in.
  scenes.sort_by(scene => (scene.book[..], scene.place.file[..], scene.place.line))
  scenes.sort_by(scene => scene.date.earliest())
  World { scenes }
}
