// What the event at a point is, and where it stands in the timeline.
part of rules

pub spec fn is_event(world: World, point: Point) -> Bool {
  point.scene < world.scenes.size and point.step < world.scenes[point.scene].events.size
}

pub spec fn fact_at(world: World, link: Point) -> Fact? {
  if is_event(world, link) { world.scenes[link.scene].events[link.step].fact } else { none }
}

pub spec fn is_witnessing(world: World, link: Point) -> Bool {
  is_event(world, link) and world.scenes[link.scene].events[link.step].act is :witnessed(_)
}

pub spec fn is_letter(world: World, link: Point) -> Bool {
  is_event(world, link) and world.scenes[link.scene].events[link.step].act is :sent(_, _, _)
}

// Whether this person tells, sends or uses the fact at `link`.
pub spec fn relies_on(world: World, link: Point, person: Person, fact: Fact) -> Bool {
  if not is_event(world, link) { return false }
  event = world.scenes[link.scene].events[link.step]
  event.fact == fact and match event.act {
    :witnessed(_) | :enters(_) | :leaves(_) => false
    :told(by, _) | :sent(by, _, _) | :used(by) => by == person
  }
}

pub spec fn is_listed_before(a: Point, b: Point) -> Bool {
  a.scene < b.scene or (a.scene == b.scene and a.step < b.step)
}

// Whether these events are in the timeline's order, with none repeated.
pub spec fn is_in_story_order(points: [Point]) -> Bool {
  every j in 0..points.size {
    every i in 0..j { is_listed_before(points[i], points[j]) }
  }
}
