// Which chain is shown, when there are several, and what a chain may never hold.
part of rules

// Whether the news at `a` ranks as having arrived before that at `b`. A date with no time counts
// as the end of its day, and in a tie a letter comes last. The timeline settles what's left.
pub spec fn arrives_sooner(world: World, a: Point, b: Point) -> Bool {
  first = arrival_of(world, a) else return false
  second = arrival_of(world, b) else return false
  if ends_sooner(first, second) { return true }
  if ends_sooner(second, first) { return false }
  if is_letter(world, a) != is_letter(world, b) { return is_letter(world, b) }
  is_listed_before(a, b)
}

// Whether `link` brings this person the fact from a witness by `point`, and nothing does so sooner.
pub spec fn is_first_source(
  world: World,
  link: Point,
  person: Person,
  fact: Fact,
  point: Point,
) -> Bool {
  informs(world, link, person, fact, point) and is_grounded(world, link) and every other: Point {
    if other != link and informs(world, other, person, fact, point) and is_grounded(world, other) {
      arrives_sooner(world, link, other)
    }
  }
}

// Whether `earlier` is the first source of the person who passes the fact on at `link`.
pub spec fn supplies_first(world: World, earlier: Point, link: Point) -> Bool {
  if not is_event(world, link) { return false }
  event = world.scenes[link.scene].events[link.step]
  fact = event.fact else return false
  match event.act {
    :witnessed(_) | :enters(_) | :leaves(_) => false
    :told(by, _) | :sent(by, _, _) | :used(by) => is_first_source(world, earlier, by, fact, link)
  }
}

// Whether this is the chain to show: the one that follows the first source at every step, or an
// empty one if the person doesn't know the fact.
pub spec fn is_trace(
  world: World,
  links: [Point],
  person: Person,
  fact: Fact,
  point: Point,
) -> Bool {
  if links.size == 0 { return not knows(world, person, fact, point) }
  is_chain(world, links, person, fact, point)
    and is_first_source(world, links[0], person, fact, point)
    and every i in 1..links.size { supplies_first(world, links[i], links[i - 1]) }
}

// Whether each teller in the chain is someone new: neither this person nor another of its tellers.
pub spec fn has_no_circle(world: World, links: [Point], person: Person, fact: Fact) -> Bool {
  every j in 0..links.size {
    not relies_on(world, links[j], person, fact) and every i in 0..j {
      every teller: Person {
        not (relies_on(world, links[i], teller, fact) and relies_on(world, links[j], teller, fact))
      }
    }
  }
}

// Whether the event, or its letter's arrival, is still to come at `now`.
pub spec fn is_in_future(world: World, link: Point, now: Date) -> Bool {
  if not is_event(world, link) { return true }
  if precedes(now, world.scenes[link.scene].date) { return true }
  :sent(_, _, delivery) = world.scenes[link.scene].events[link.step].act else return false
  match delivery {
    :arrives(date) => precedes(now, date)
    :takes(days) => {
      sent = world.scenes[link.scene].date
      now.year == sent.year and now.month == sent.month and now.day < sent.day + days
    }
    :lost => true
  }
}
