// What may be said about a missing source.
part of rules

// Whether each near miss is about this person and fact, and gives a true reason. If there are none,
// the editor is told that the person never learns it, so then no news may belie that.
pub spec fn explains(
  world: World,
  near_misses: [NearMiss],
  person: Person,
  fact: Fact,
  point: Point,
) -> Bool {
  if near_misses.size == 0 {
    return every link: Point {
      if addresses(world, link, person, fact) { not belies_never(world, link, point) }
    }
  }

  every near_miss in near_misses {
    addresses(world, near_miss.link, person, fact)
      and is_true_reason(world, near_miss.reason, near_miss.link, point)
  }
}

// Whether it would mislead to say that those whom `link` addresses never learn the fact. That's so
// if it ever brings it from a witness, or may bring it by `point` from anyone at all.
pub spec fn belies_never(world: World, link: Point, point: Point) -> Bool {
  (is_grounded(world, link) and arrival_of(world, link) is not none)
    or may_be_in_time(world, link, point)
}

// Whether the news at `link` may get there before `point`, for all that the files show.
pub spec fn may_be_in_time(world: World, link: Point, point: Point) -> Bool {
  if is_in_time(world, link, point) { return true }
  point.scene < world.scenes.size
    and link.scene != point.scene
    and not is_in_future(world, link, world.scenes[point.scene].over_by)
}

// Whether this is truly why the event at `link` hasn't informed its audience by `point`.
pub spec fn is_true_reason(world: World, reason: Reason, link: Point, point: Point) -> Bool {
  if not is_event(world, link) or point.scene >= world.scenes.size { return false }
  if not is_grounded(world, link) {
    if is_in_time(world, link, point) { return reason is :hearsay }
    return reason is :unordered_hearsay
      and (is_true_of_dates(world, :unordered, link, point)
        or is_true_of_dates(world, :uncounted, link, point))
  }

  is_true_of_dates(world, reason, link, point)
}

// The same, whether or not the news has a source.
spec fn is_true_of_dates(world: World, reason: Reason, link: Point, point: Point) -> Bool {
  if not is_event(world, link) or point.scene >= world.scenes.size { return false }
  (now, end) = (world.scenes[point.scene].date, world.scenes[point.scene].over_by)
  is_future = precedes(end, world.scenes[link.scene].date)
  arrival = arrival_of(world, link) else return reason is :lost_letter and not is_future
  sent = world.scenes[link.scene].date
  is_uncounted = world.scenes[link.scene].events[link.step].act is :sent(_, _, :takes(_))
    and (sent.year != now.year or sent.month != now.month)
    and not precedes(arrival, now)
  is_on_road = is_letter(world, link) and precedes(end, arrival) and not is_uncounted
  is_unordered = not precedes(arrival, now) and not is_on_road and not is_uncounted
  match reason {
    :hearsay | :unordered_hearsay | :lost_letter => false
    :unordered => link.scene != point.scene and not is_future and is_unordered
    :uncounted => is_uncounted and not is_future
    :on_the_road => is_on_road and not is_future
    :later_in_scene =>
      link.scene == point.scene and not is_letter(world, link) and link.step >= point.step
    :sent_in_scene => link.scene == point.scene and is_letter(world, link) and is_unordered
    :later => is_future
  }
}

// Whether this person missed the fact at `link`, where it came from a witness, before `point`.
pub spec fn is_missed_chance(
  world: World,
  link: Point,
  person: Person,
  fact: Fact,
  point: Point,
) -> Bool {
  misses(world, link, person)
    and fact_at(world, link) == fact
    and is_grounded(world, link)
    and is_in_time(world, link, point)
}

// Whether `first` is the first of those in the timeline, or is none because there isn't one.
pub spec fn is_first_miss(
  world: World,
  first: Point?,
  person: Person,
  fact: Fact,
  point: Point,
) -> Bool {
  (if first is some(link) { is_missed_chance(world, link, person, fact, point) })
    and every other: Point {
      if is_missed_chance(world, other, person, fact, point) {
        first is some(link) and not is_listed_before(other, link)
      }
    }
}
