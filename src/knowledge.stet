// Works out who could know what, and when.
import ./rules {
  addresses, fact_at, informs, is_chain, is_event, is_first_source, is_grounded, is_in_future,
  is_listed_before, knows,
}
import ./story { Fact, Person, Point, World }

// For each person and fact, the events that pass it to them from a witness, in story order. A
// letter is here from when it's sent, so being listed doesn't mean that the news has arrived.
type Sources = Map<(Person, Fact), List<Point>>

pub type Knowledge {
  pub readonly world: World,
  sources: Sources,
  // The events in which someone tells, sends or uses a fact with no source, in story order.
  pub readonly unsourced: Set<Point>,
}
  claim has_sources_before(@world, @sources, Point.entering(@world.scenes.size))
  claim has_unsourced_before(@world, @unsourced, Point.entering(@world.scenes.size))
  claim rules.is_in_story_order(@unsourced.keys())

spec fn is_listed(sources: Sources, person: Person, fact: Fact, link: Point) -> Bool {
  sources.get((person, fact)) is some(links) and links.has(link)
}

// Whether `sources` is right for all the events before `end`, and has no others.
spec fn has_sources_before(world: World, sources: Sources, end: Point) -> Bool {
  every person: Person, fact: Fact, link: Point {
    is_listed(sources, person, fact, link)
      == (is_listed_before(link, end)
        and addresses(world, link, person, fact)
        and is_grounded(world, link))
  }
}

// The same for `unsourced`.
spec fn has_unsourced_before(world: World, unsourced: Set<Point>, end: Point) -> Bool {
  every link: Point {
    unsourced.has(link)
      == (is_listed_before(link, end) and is_event(world, link) and not is_grounded(world, link))
  }
}

// One pass is enough, because news can only arrive by a point that's later in the timeline.
pub fn Knowledge.new(take world: World) -> Knowledge {
  claim identical(result.world, old world)

  var sources: Sources = Map(), unsourced = Set<Point>()
  for index, scene in world.scenes {
    invariant has_sources_before(world, sources, Point.entering(index))

    for step, event in scene.events {
      invariant has_sources_before(world, sources, Point { scene: index, step })
      invariant has_unsourced_before(world, unsourced, Point { scene: index, step })

      point = Point { scene: index, step }
      if is_sourced(world, sources, point) {
        add_source(edit sources, world.audience(point), event.fact, point)
      } else {
        unsourced.add(point)
      }
    }
  }

  Knowledge { world, sources, unsourced }
}

fn is_sourced(world: World, sources: Sources, point: Point) -> Bool {
  proved require is_event(world, point), has_sources_before(world, sources, point)
  claim result == is_grounded(world, point)

  event = world.event(point)
  speaker = event.act.speaker() else return true
  links = sources.get((speaker, event.fact)) else return false
  links.any(link => world.arrives_by(link, point))
}

fn add_source(edit sources: Sources, audience: [Person], fact: Fact, point: Point) {
  claim every person: Person, other: Fact, link: Point {
    is_listed(sources, person, other, link)
      == (is_listed(old sources, person, other, link)
        or (audience.has(person) and other == fact and link == point))
  }

  for at, listener in audience {
    invariant every person: Person, other: Fact, link: Point {
      is_listed(sources, person, other, link)
        == (is_listed(old sources, person, other, link)
          or (audience[..at].has(person) and other == fact and link == point))
    }

    sources.get_or_insert((listener, fact), []).push(point)
  }
}

// The event from which the person first learned the fact, if they know it by `point`.
pub fn Knowledge.source(self, person: Person, fact: Fact, point: Point) -> Point? {
  require point.scene < @world.scenes.size
  claim if result is some(link) { is_first_source(@world, link, person, fact, point) }
  claim (result is not none) == knows(@world, person, fact, point)

  arrived = (try @sources.get((person, fact))).filter(source => @world.arrives_by(source, point))
  prove every link: Point {
    arrived.has(link) == (informs(@world, link, person, fact, point) and is_grounded(@world, link))
  }

  arrived.min_by(source => @arrival_key(source))
}

fn Knowledge.arrival_key(self, link: Point) -> ((Int, Int, Int, Int), Bool, Size, Size) {
  arrival = @world.arrived_by(link) else panic("only news that has arrived is ranked")
  (arrival.latest(), @world.event(link).act is :sent(_, _, _), link.scene, link.step)
}

// The source of each fact that the person knows by `point`, with the latest to arrive first.
pub fn Knowledge.sources_of(self, person: Person, point: Point) -> List<Point> {
  require point.scene < @world.scenes.size
  claim rules.lists_knowledge(@world, result, person, point)
  claim every link in result {
    is_event(@world, link)
      and knows(@world, person, @world.scenes[link.scene].events[link.step].fact, point)
  }

  claim every fact: Fact {
    if knows(@world, person, fact, point) {
      any link in result { informs(@world, link, person, fact, point) }
    }
  }

  var links = List<Point>()
  for (listener, fact), _ in @sources {
    invariant every other: Fact {
      if knows(@world, person, other, point) and not _rest.has((person, other)) {
        any link in links { informs(@world, link, person, other, point) }
      }
    }

    invariant every link in links {
      fact_at(@world, link) is some(done)
        and is_first_source(@world, link, person, done, point)
        and not _rest.has((person, done))
    }

    invariant links.all_distinct(link => fact_at(@world, link))

    if listener == person and @source(person, fact, point) is some(link) { links.push(link) }
  }

  links.sort_by(link => @arrival_key(link))
  links.reverse()
  links
}

// The events by which the fact reached the person, from the last back to the witness. It's empty
// if they don't know the fact by `point`.
pub fn Knowledge.chain(self, person: Person, fact: Fact, point: Point) -> List<Point> {
  require point.scene < @world.scenes.size
  claim rules.is_trace(@world, result, person, fact, point)
  claim result.is_empty() or is_chain(@world, result, person, fact, point)
  claim every links: List<Point> {
    if is_chain(@world, links, person, fact, point) { not result.is_empty() }
  }

  claim result.is_empty() != knows(@world, person, fact, point)

  // The harm: nobody is shown knowing a secret because of something that hasn't happened yet.
  claim every link in result {
    not is_in_future(@world, link, @world.scenes[point.scene].date)
  }

  // Nor is anyone traced to their own news coming back, or does anyone in the chain not know it.
  claim rules.has_no_circle(@world, result, person, fact)
  claim every link in result { rules.is_in_time(@world, link, point) }
  claim terminates

  prove every links: List<Point> {
    if is_chain(@world, links, person, fact, point) { is_grounded(@world, links[0]) }
  } by {
    if is_chain(@world, links, person, fact, point) { rules.chains_are_grounded(@world, links) }
  }

  var link = @source(person, fact, point) else return []
  var links: List<Point> = [link]
  while @world.event(link).act.speaker() is some(teller) {
    invariant links.size > 0
      and links[links.size - 1] == link
      and is_grounded(@world, link)
      and is_event(@world, link)
    invariant informs(@world, links[0], person, fact, point) and @world.event(link).fact == fact
    invariant every i in 1..links.size { rules.supplies(@world, links[i], links[i - 1]) }
    invariant every i in 1..links.size { rules.supplies_first(@world, links[i], links[i - 1]) }
    invariant every done in links {
      not is_in_future(@world, done, @world.scenes[point.scene].date)
    }

    decreases (link.scene, link.step)

    earlier = @source(teller, fact, link) else panic("a source's teller has a source")
    proof rules.news_moves_forward(@world, earlier, link)
    link = earlier
    links.push(link)
  }

  proof rules.traces_have_no_circle(@world, links, person, fact, point)
  links
}

// A use is listed exactly when there's no chain that brings its speaker the fact in time.
pub proof fn unsourced_is_exact(known: Knowledge, link: Point, person: Person, fact: Fact) {
  claim if known.unsourced.has(link) {
    is_event(known.world, link) and not rules.is_witnessing(known.world, link)
  }

  claim if rules.relies_on(known.world, link, person, fact) {
    known.unsourced.has(link) != knows(known.world, person, fact, link)
  }
}

// The source that a scene gives for a fact is where that fact's chain begins.
pub proof fn chain_begins_at_source(known: Knowledge, person: Person, point: Point) {
  require point.scene < known.world.scenes.size
  claim every link in known.sources_of(person, point) {
    if fact_at(known.world, link) is some(fact) and known.chain(person, fact, point) returns links {
      links.first() == link
    }
  }
}

// Once someone has a source, a letter that was too late for that scene never takes its place. If
// the scene has no time, that's only certain of the letters that are sent in it.
pub proof fn late_letter_is_no_source(
  known: Knowledge,
  person: Person,
  fact: Fact,
  point: Point,
  later: Point,
) {
  require point.scene < known.world.scenes.size, later.scene < known.world.scenes.size
  claim if known.source(person, fact, point) is some(first)
      and rules.is_in_time(known.world, first, later)
      and known.source(person, fact, later) is some(link)
      and rules.is_letter(known.world, link)
      and (link.scene == point.scene or known.world.scenes[point.scene].date.time is not none) {
    link == first
  }
}
