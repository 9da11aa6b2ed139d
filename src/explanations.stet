// Explains why a use has no source, by finding the events that nearly gave it one.
import ./arrival
import ./earshot
import ./knowledge { Knowledge }
import ./rules { addresses, is_event, is_listed_before, is_true_reason }
import ./story { Fact, Person, Point, World }

// These are in order of how likely each is to be the author's slip.
pub type Reason =
  | unordered  // The dates can't say whether the news came first.
  | uncounted  // A letter's days may not have passed, since the months may be short.
  | on_the_road
  | hearsay            // The teller had no source either.
  | unordered_hearsay  // The same, and the dates can't say whether it came first.
  | lost_letter
  | later_in_scene
  | sent_in_scene  // No times could make this letter arrive first.
  | later

// An explanation has at most one near miss of each kind. Both sorts of hearsay are one kind.
fn Reason.kind(self) -> Reason {
  if self is :unordered_hearsay { :hearsay } else { self }
}

// News that was meant for someone, and why it doesn't count as their source.
pub data NearMiss { reason: Reason, link: Point }

// Why someone has no source. With no near misses, they never learn the fact.
pub data Explanation { near_misses: List<NearMiss>, first_miss: Point? }

pub fn explain(known: Knowledge, person: Person, fact: Fact, point: Point) -> Explanation {
  Explanation {
    near_misses: near_misses(known, person, fact, point),
    first_miss: first_miss(known, person, fact, point),
  }
}

// For each kind of reason, the first event that would have informed the person by `point` but for
// that.
fn near_misses(known: Knowledge, person: Person, fact: Fact, point: Point) -> List<NearMiss> {
  require point.scene < known.world.scenes.size
  claim if not rules.knows(known.world, person, fact, point) {
    rules.explains(known.world, result, person, fact, point)
  }

  var found = List<NearMiss>()
  for index, scene in known.world.scenes {
    invariant has_near_misses_before(known.world, found, person, fact, point, Point.entering(index))

    if not scene.events.any(event => event.fact == fact) { continue }
    var is_in_room = scene.present.has(person)
    for step, event in scene.events {
      invariant is_in_room == rules.is_in_room(known.world, Point { scene: index, step }, person)
      invariant has_near_misses_before(known.world, found, person, fact, point, Point {
        scene: index,
        step,
      })

      link = Point { scene: index, step }
      if event.fact == fact
          and earshot.reaches(event.act, person, is_in_room)
          and reason_for(known, link, point) is some(reason) {
        found.push(NearMiss { reason, link })
      }

      is_in_room = earshot.is_in_room_after(event.act, person, is_in_room)
    }
  }

  // Hearsay that's in doubt gives way to any that surely came in time.
  found.sort_by(near_miss => {
    is_in_doubt = near_miss.reason is :unordered_hearsay
    (Int(near_miss.reason.kind()), is_in_doubt, arrival.rank(known.world, near_miss.link))
  })

  found.dedup_by(near_miss => near_miss.reason.kind())
  found
}

// Whether each near miss is true, and there's at least one if any event before `end` is a near
// miss.
spec fn has_near_misses_before(
  world: World,
  found: [NearMiss],
  person: Person,
  fact: Fact,
  point: Point,
  end: Point,
) -> Bool {
  if found.size == 0 {
    return every link: Point {
      if is_listed_before(link, end) and addresses(world, link, person, fact) {
        not is_near_miss(world, link, point)
      }
    }
  }

  rules.explains(world, found, person, fact, point)
}

// Whether this news needs explaining, since it doesn't inform its audience by `point`.
spec fn is_near_miss(world: World, link: Point, point: Point) -> Bool {
  rules.belies_never(world, link, point)
    and not (rules.is_grounded(world, link) and rules.is_in_time(world, link, point))
}

// None if the event did inform them, or if it's wrong in too many ways to be a near miss.
fn reason_for(known: Knowledge, link: Point, point: Point) -> Reason? {
  proved require rules.fact_at(known.world, link) is not none, point.scene < known.world.scenes.size
  claim every reason: Reason {
    (result == reason) == is_true_reason(known.world, reason, link, point)
  }

  // Some reason is always true of a near miss, so none goes unexplained.
  claim if is_near_miss(known.world, link, point) { result is not none }

  is_hearsay = known.unsourced.has(link)
  if arrival.is_in_time(known.world, link, point) {
    return if is_hearsay { :hearsay } else { none }
  }

  reason = why_not_in_time(known.world, link, point)
  if not is_hearsay { return reason }
  if reason is some(:unordered | :uncounted) { :unordered_hearsay } else { none }
}

// None for a letter that's lost, and isn't even sent until later.
fn why_not_in_time(world: World, link: Point, point: Point) -> Reason? {
  act = world.event(link).act
  (happens, end) = (world.scenes[link.scene].date, world.scenes[point.scene].over_by)
  is_still_to_happen = end.is_before(happens)
  arrives = arrival.latest_date(world, link) else {
    return if is_still_to_happen { none } else { :lost_letter }
  }

  if is_still_to_happen { return :later }
  is_same_scene = link.scene == point.scene
  if not act.is_letter() {
    return if is_same_scene { :later_in_scene } else { :unordered }
  }

  if act.days_taken() is not none and not end.is_in_month_of(happens) { return :uncounted }
  if end.is_before(arrives) { return :on_the_road }
  if is_same_scene { :sent_in_scene } else { :unordered }
}

// The first line in the timeline that would have informed the person by `point`, had they heard it.
fn first_miss(known: Knowledge, person: Person, fact: Fact, point: Point) -> Point? {
  require point.scene < known.world.scenes.size
  claim rules.is_first_miss(known.world, result, person, fact, point)

  for index, scene in known.world.scenes[..point.scene + 1] {
    invariant has_no_miss_before(known.world, person, fact, point, Point.entering(index))

    prove every link: Point {
      if link.scene == index and scene.is_all_in_the_open {
        not rules.misses(known.world, link, person)
      }
    } by {
      rules.nothing_open_is_missed(known.world, link, person)
    }

    if scene.is_all_in_the_open or not scene.features(person) { continue }
    var is_in_room = scene.present.has(person)
    for step, event in scene.events {
      invariant is_in_room == rules.is_in_room(known.world, Point { scene: index, step }, person)
      invariant has_no_miss_before(known.world, person, fact, point, Point { scene: index, step })

      link = Point { scene: index, step }
      if earshot.misses(event.act, person, is_in_room)
          and event.fact == fact
          and not known.unsourced.has(link)
          and arrival.is_in_time(known.world, link, point) {
        return link
      }

      is_in_room = earshot.is_in_room_after(event.act, person, is_in_room)
    }
  }

  none
}

spec fn has_no_miss_before(
  world: World,
  person: Person,
  fact: Fact,
  point: Point,
  end: Point,
) -> Bool {
  every link: Point {
    not (is_listed_before(link, end) and rules.is_missed_chance(world, link, person, fact, point))
  }
}
