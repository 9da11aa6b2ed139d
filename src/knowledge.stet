// Works out who could know what, and when.
import ./arrival
import ./earshot
import ./rules {
  addresses, fact_at, informs, is_chain, is_event, is_first_source, is_grounded, is_in_future,
  is_listed_before, knows,
}
import ./story { Fact, Person, Point, World }

// For each person and fact, the news from a witness that arrives first, even if it's yet to arrive.
type Firsts = Map<(Person, Fact), Point>

// For each person, fact and scene, the first step at which they see it there, or hear it from
// someone who has a source. For the rest of that scene, it's the order of lines that counts.
type Heard = Map<(Person, Fact, Size), Size>

pub type Knowledge {
  pub readonly world: World,
  firsts: Firsts,
  heard: Heard,
  // The events in which someone tells, sends or uses a fact with no source, in story order.
  pub readonly unsourced: Set<Point>,
}
  claim has_firsts_before(@world, @firsts, Point.entering(@world.scenes.size))
  claim has_heard_before(@world, @heard, Point.entering(@world.scenes.size))
  claim has_unsourced_before(@world, @unsourced, Point.entering(@world.scenes.size))
  claim rules.is_in_story_order(@unsourced.keys())

// Whether `link` is before `end`, and ever brings this person the fact from a witness.
spec fn is_news(world: World, link: Point, person: Person, fact: Fact, end: Point) -> Bool {
  is_listed_before(link, end)
    and addresses(world, link, person, fact)
    and is_grounded(world, link)
    and rules.arrival_of(world, link) is not none
}

spec fn is_first_before(
  world: World,
  first: Point?,
  person: Person,
  fact: Fact,
  end: Point,
) -> Bool {
  (if first is some(link) { is_news(world, link, person, fact, end) }) and every other: Point {
    if is_news(world, other, person, fact, end) {
      first is some(link) and (link == other or rules.arrives_sooner(world, link, other))
    }
  }
}

// Whether `firsts` is right for all the events before `end`, and has no others.
spec fn has_firsts_before(world: World, firsts: Firsts, end: Point) -> Bool {
  every person: Person, fact: Fact {
    is_first_before(world, firsts.get((person, fact)), person, fact, end)
  }
}

// The same for `heard`.
spec fn has_heard_before(world: World, heard: Heard, end: Point) -> Bool {
  every person: Person, fact: Fact, link: Point {
    first = heard.get((person, fact, link.scene))
    if is_news(world, link, person, fact, end) and not rules.is_letter(world, link) {
      first is some(step) and step <= link.step
    } else {
      first != link.step
    }
  }
}

// The same for `unsourced`.
spec fn has_unsourced_before(world: World, unsourced: Set<Point>, end: Point) -> Bool {
  every link: Point {
    unsourced.has(link)
      == (is_listed_before(link, end)
        and fact_at(world, link) is not none
        and not is_grounded(world, link))
  }
}

// One pass is enough, because news can only arrive by a point that's later in the timeline.
pub fn Knowledge.new(take world: World) -> Knowledge {
  claim identical(result.world, old world)

  var firsts: Firsts = Map(), heard: Heard = Map(), unsourced = Set<Point>()
  for index, scene in world.scenes {
    invariant has_firsts_before(world, firsts, Point.entering(index))
    invariant has_heard_before(world, heard, Point.entering(index))

    var room = Set.of(scene.present)
    for step, event in scene.events {
      invariant every person: Person {
        room.has(person) == rules.is_in_room(world, Point { scene: index, step }, person)
      }

      invariant has_firsts_before(world, firsts, Point { scene: index, step })
      invariant has_heard_before(world, heard, Point { scene: index, step })
      invariant has_unsourced_before(world, unsourced, Point { scene: index, step })

      point = Point { scene: index, step }
      if event.fact is none {
        earshot.follow(edit room, event.act)
      } else if is_sourced(world, firsts, heard, point) {
        audience = earshot.audience(event.act, room)
        add_firsts(edit firsts, world, point, audience)
        add_heard(edit heard, world, point, audience)
      } else {
        unsourced.add(point)
      }
    }
  }

  Knowledge { world, firsts, heard, unsourced }
}

fn is_sourced(world: World, firsts: Firsts, heard: Heard, point: Point) -> Bool {
  proved require fact_at(world, point) is not none
  proved require has_firsts_before(world, firsts, point), has_heard_before(world, heard, point)
  claim result == is_grounded(world, point)

  speaker = world.event(point).act.speaker() else return true
  find_source(world, firsts, heard, speaker, world.fact(point), point) is not none
}

spec fn is_audience(world: World, point: Point, audience: [Person]) -> Bool {
  fact = fact_at(world, point) else return false
  every person: Person {
    audience.has(person) == addresses(world, point, person, fact)
  }
}

fn add_firsts(edit firsts: Firsts, world: World, point: Point, audience: [Person]) {
  proved require is_audience(world, point, audience), is_grounded(world, point)
  proved require has_firsts_before(world, firsts, point)
  claim has_firsts_before(world, firsts, Point { ..point, step: point.step + 1 })

  if arrival.latest_date(world, point) is none { return }
  fact = world.fact(point)
  for at, listener in audience {
    invariant every person: Person, other: Fact {
      is_done = other == fact and audience[..at].has(person)
      end = if is_done { Point { ..point, step: point.step + 1 } } else { point }
      is_first_before(world, firsts.get((person, other)), person, other, end)
    }

    edit first = firsts.get_or_insert((listener, fact), point)
    if arrival.rank(world, point) < arrival.rank(world, first) { first = point }
  }
}

fn add_heard(edit heard: Heard, world: World, point: Point, audience: [Person]) {
  proved require is_audience(world, point, audience), is_grounded(world, point)
  proved require has_heard_before(world, heard, point)
  claim has_heard_before(world, heard, Point { ..point, step: point.step + 1 })

  if world.event(point).act.is_letter() { return }
  fact = world.fact(point)
  prove every person: Person {
    if heard.get((person, fact, point.scene)) is some(step) {
      is_news(world, Point { ..point, step }, person, fact, point)
    }
  }

  for at, listener in audience {
    invariant every person: Person, other: Fact, scene: Size {
      is_done = other == fact and scene == point.scene and audience[..at].has(person)
      before = (old heard).get((person, other, scene))
      heard.get((person, other, scene))
        == if is_done and before is none { point.step } else { before }
    }

    _ = heard.get_or_insert((listener, fact, point.scene), point.step)
  }
}

// If the first news isn't in time, then only what's heard in this very scene can be.
fn find_source(
  world: World,
  firsts: Firsts,
  heard: Heard,
  person: Person,
  fact: Fact,
  point: Point,
) -> Point? {
  first = try firsts.get((person, fact))
  if arrival.is_in_time(world, first, point) { return first }
  step = try heard.get((person, fact, point.scene))
  if step < point.step { Point { ..point, step } } else { none }
}

// The event from which the person first learned the fact, if they know it by `point`.
pub fn Knowledge.source(self, person: Person, fact: Fact, point: Point) -> Point? {
  require point.scene < @world.scenes.size
  claim if result is some(link) { is_first_source(@world, link, person, fact, point) }
  claim (result is not none) == knows(@world, person, fact, point)

  find_source(@world, @firsts, @heard, person, fact, point)
}

// The source of each fact that the person knows by `point`, with the latest to arrive first.
pub fn Knowledge.sources_of(self, person: Person, point: Point) -> List<Point> {
  require point.scene < @world.scenes.size
  claim rules.lists_knowledge(@world, result, person, point)

  var links = List<Point>()
  for (listener, fact), _ in @firsts {
    invariant every other: Fact {
      if knows(@world, person, other, point) and not _rest.has((person, other)) {
        any link in links { informs(@world, link, person, other, point) }
      }
    }

    invariant every link in links {
      fact_at(@world, link) is some(done)
        and is_first_source(@world, link, person, done, point)
        and not _rest.has((person, done))
    }

    invariant links.all_distinct(link => fact_at(@world, link))

    if listener == person and @source(person, fact, point) is some(link) { links.push(link) }
  }

  links.sort_by(link => arrival.rank(@world, link))
  links.reverse()
  links
}

// The events by which the fact reached the person, from the last back to the witness. It's empty
// if they don't know the fact by `point`.
pub fn Knowledge.chain(self, person: Person, fact: Fact, point: Point) -> List<Point> {
  require point.scene < @world.scenes.size
  claim rules.is_trace(@world, result, person, fact, point)

  // If there's any chain, one is found. `is_trace` goes by `knows`, and this doesn't.
  claim every links: List<Point> {
    if is_chain(@world, links, person, fact, point) { not result.is_empty() }
  }

  // The harm: nobody is shown knowing a secret because of something that hasn't happened yet. This
  // doesn't go by `is_in_time`, so it would catch a slip in that rule.
  claim every link in result {
    not is_in_future(@world, link, @world.scenes[point.scene].date)
  }

  // Nor is anyone traced to their own news coming back.
  claim rules.has_no_circle(@world, result, person, fact)

  // Everyone in the chain knows the fact by `point`, and not just by when they pass it on.
  claim every link in result { rules.is_in_time(@world, link, point) }

  claim terminates

  prove every links: List<Point> {
    if is_chain(@world, links, person, fact, point) { is_grounded(@world, links[0]) }
  } by {
    if is_chain(@world, links, person, fact, point) { rules.chains_are_grounded(@world, links) }
  }

  var link = @source(person, fact, point) else return []
  var links: List<Point> = [link]
  while @world.event(link).act.speaker() is some(teller) {
    invariant links.size > 0
      and links[links.size - 1] == link
      and is_grounded(@world, link)
      and is_event(@world, link)
    invariant informs(@world, links[0], person, fact, point) and @world.event(link).fact == fact
    invariant every i in 1..links.size { rules.supplies(@world, links[i], links[i - 1]) }
    invariant every i in 1..links.size { rules.supplies_first(@world, links[i], links[i - 1]) }
    invariant every done in links {
      not is_in_future(@world, done, @world.scenes[point.scene].date)
    }

    decreases (link.scene, link.step)

    earlier = @source(teller, fact, link) else panic("a source's teller has a source")
    proof rules.news_moves_forward(@world, earlier, link)
    link = earlier
    links.push(link)
  }

  proof rules.traces_have_no_circle(@world, links, person, fact, point)
  links
}

// A use is listed exactly when there's no chain that brings its speaker the fact in time.
pub proof fn unsourced_is_exact(known: Knowledge, link: Point, person: Person, fact: Fact) {
  claim if known.unsourced.has(link) {
    fact_at(known.world, link) is not none and not rules.is_witnessing(known.world, link)
  }

  claim if rules.relies_on(known.world, link, person, fact) {
    known.unsourced.has(link) != knows(known.world, person, fact, link)
  }
}

// The harm: but for a letter, nobody learns a fact where they couldn't have heard or seen it.
pub proof fn nothing_is_learned_out_of_earshot(
  known: Knowledge,
  person: Person,
  fact: Fact,
  point: Point,
) {
  require point.scene < known.world.scenes.size
  claim if known.source(person, fact, point) is some(link) {
    rules.is_letter(known.world, link) or rules.is_in_earshot(known.world, link, person)
  }
}

// Nor is anyone who heard a teller with a source taken not to know, from the next line on.
pub proof fn hearing_is_knowing(
  known: Knowledge,
  link: Point,
  person: Person,
  fact: Fact,
  point: Point,
) {
  require point.scene < known.world.scenes.size
  claim if fact_at(known.world, link) == fact
      and known.world.event(link).act is :told(_, _)
      and not known.unsourced.has(link)
      and rules.is_in_earshot(known.world, link, person)
      and not rules.relies_on(known.world, link, person, fact)
      and rules.is_in_time(known.world, link, point) {
    known.source(person, fact, point) is not none
  }
}

// The source that a scene gives for a fact is where that fact's chain begins.
pub proof fn chain_begins_at_source(known: Knowledge, person: Person, point: Point) {
  require point.scene < known.world.scenes.size
  claim every link in known.sources_of(person, point) {
    if fact_at(known.world, link) is some(fact) and known.chain(person, fact, point) returns links {
      links.first() == link
    }
  }
}

// Once someone has a source, a letter that was too late for that scene never takes its place. If
// the scene has no time, that's only certain of the letters that are sent in it.
pub proof fn late_letter_is_no_source(
  known: Knowledge,
  person: Person,
  fact: Fact,
  point: Point,
  later: Point,
) {
  require point.scene < known.world.scenes.size, later.scene < known.world.scenes.size
  claim if known.source(person, fact, point) is some(first)
      and rules.is_in_time(known.world, first, later)
      and known.source(person, fact, later) is some(link)
      and rules.is_letter(known.world, link)
      and (link.scene == point.scene or known.world.scenes[point.scene].date.time is not none) {
    link == first
  }
}
