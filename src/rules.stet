// The rules of who can know what, as the claims use them. They're stated apart from the code, and
// call none of it, so that one slip can't change both. This file has the brief's four rules. The
// words that they use, and the other rules, are filed by subject in rules/.
import unicode
import ./date { Date }
import ./explanations { NearMiss, Reason }
import ./story { Act, Event, Fact, Journeys, Person, Point, Scene, World }

part rules/events, rules/dates, rules/calendar, rules/earshot, rules/spelling
part rules/chains, rules/explanations, rules/lists
part rules/chain_proofs, rules/calendar_proofs

// 1. Knowledge follows the order of events in the story, whatever order the books came out in.

// Whether news from a witness has reached this person by `point`.
pub spec fn knows(world: World, person: Person, fact: Fact, point: Point) -> Bool {
  any link: Point {
    informs(world, link, person, fact, point) and is_grounded(world, link)
  }
}

pub spec fn informs(world: World, link: Point, person: Person, fact: Fact, point: Point) -> Bool {
  addresses(world, link, person, fact) and is_in_time(world, link, point)
}

// Whether the news at `link` gets there before `point`. This goes by dates, and by the order of
// lines within a scene. It never looks at books, or at the order of the scenes in the list.
pub spec fn is_in_time(world: World, link: Point, point: Point) -> Bool {
  if not is_event(world, link) or point.scene >= world.scenes.size { return false }
  now = world.scenes[point.scene].date
  if is_letter(world, link) { return has_arrived(world, link, now) }
  precedes(world.scenes[link.scene].over_by, now)
    or (link.scene == point.scene and link.step < point.step)
}

// 2. Nobody can pass on a fact before learning it.

// Whether `earlier` informs the person who passes the fact on at `link`, before they do.
pub spec fn supplies(world: World, earlier: Point, link: Point) -> Bool {
  if not is_event(world, link) { return false }
  event = world.scenes[link.scene].events[link.step]
  fact = event.fact else return false
  match event.act {
    :witnessed(_) | :enters(_) | :leaves(_) => false
    :told(by, _) | :sent(by, _, _) | :used(by) => informs(world, earlier, by, fact, link)
  }
}

// Whether some chain leads back from this event to a witness, as `chains_are_grounded` shows.
pub spec fn is_grounded(world: World, link: Point) -> Bool {
  decreases (link.scene, link.step)

  is_witnessing(world, link) or any earlier: Point {
    is_listed_before(earlier, link)
      and supplies(world, earlier, link)
      and is_grounded(world, earlier)
  }
}

// 3. A letter informs no one until it arrives.

// Whether the letter at `link` is certain to have come before `now`.
spec fn has_arrived(world: World, link: Point, now: Date) -> Bool {
  arrival_of(world, link) is some(date) and precedes(date, now)
}

// By when the news at `link` gets to those whom it addresses. A lost letter has no such date.
pub spec fn arrival_of(world: World, link: Point) -> Date? {
  if not is_event(world, link) { return none }
  scene = world.scenes[link.scene]
  :sent(_, _, delivery) = scene.events[link.step].act else return scene.over_by
  match delivery {
    :arrives(date) => date
    :takes(days) => world.journeys.get((scene.date, days))
    :lost => none
  }
}

// 4. Every chain shown ends at a witness.

// Whether these events bring the fact from a witness to this person by `point`.
pub spec fn is_chain(
  world: World,
  links: [Point],
  person: Person,
  fact: Fact,
  point: Point,
) -> Bool {
  leads_to_witness(world, links) and informs(world, links[0], person, fact, point)
}

// Whether these events lead back from teller to teller, and end at a witness.
pub spec fn leads_to_witness(world: World, links: [Point]) -> Bool {
  links.size > 0
    and is_witnessing(world, links[links.size - 1])
    and every i in 1..links.size { supplies(world, links[i], links[i - 1]) }
}
