// Works out who could know what, and when.
import ./story { Fact, Person, Point, World }

// For each person and fact, the events that pass it to them from a witness, in story order. A
// letter is here from when it's sent, so being listed doesn't mean that the news has arrived.
type Sources = Map<(Person, Fact), List<Point>>

pub type Knowledge {
  pub readonly world: World,
  sources: Sources,
  // The events in which someone tells, sends or uses a fact with no source, in story order.
  pub readonly unsourced: List<Point>,
}

// One pass is enough, because news can only arrive by a point that's later in the timeline.
pub fn Knowledge.new(take world: World) -> Knowledge {
  var sources: Sources = Map(), unsourced = List<Point>()
  for index, scene in world.scenes {
    for step, event in scene.events {
      point = Point { scene: index, step }
      if event.act.speaker() is some(speaker)
          and not has_source(world, sources, speaker, event.fact, point) {
        unsourced.push(point)
      } else {
        for person in world.audience(point) {
          sources.get_or_insert((person, event.fact), []).push(point)
        }
      }
    }
  }

  Knowledge { world, sources, unsourced }
}

fn has_source(world: World, sources: Sources, person: Person, fact: Fact, point: Point) -> Bool {
  sources.get((person, fact)) is some(events)
    and events.any(source => world.arrives_by(source, point))
}

// The event from which the person first learned the fact, if they know it by `point`.
pub fn Knowledge.source(self, person: Person, fact: Fact, point: Point) -> Point? {
  arrived = (try @sources.get((person, fact))).filter(source => @world.arrives_by(source, point))
  arrived.min_by(source => (@world.arrival(source) else panic("it has arrived")).latest())
}

// The events by which the fact reached the person, from the last back to the witness. It's empty
// if they don't know the fact by `point`.
pub fn Knowledge.chain(self, person: Person, fact: Fact, point: Point) -> List<Point> {
  var links = List<Point>(), next = @source(person, fact, point)
  while next is some(link) {
    links.push(link)
    teller = @world.event(link).act.speaker() else break
    next = @source(teller, fact, link)
  }

  links
}
