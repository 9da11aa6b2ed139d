// Who is in the room, whom a line reaches, and who misses it.
part of rules

pub spec fn is_in_room_after(act: Act, person: Person, was_in_room: Bool) -> Bool {
  if act is :enters(people) and people.has(person) { return true }
  if act is :leaves(people) and people.has(person) { return false }
  was_in_room
}

// Whether nobody enters, leaves or whispers.
pub spec fn is_all_in_the_open(events: [Event]) -> Bool {
  every event in events { event.act is not :enters(_) | :leaves(_) | :told(_, some(_)) }
}

// Whether this person is in the room once all these events have happened.
pub spec fn ends_in_room(present: [Person], events: [Event], person: Person) -> Bool {
  claim if is_all_in_the_open(events) { result == present.has(person) }

  last = events.last() else return present.has(person)
  is_in_room_after(last.act, person, ends_in_room(present, events[..events.size - 1], person))
}

pub spec fn is_in_room(world: World, point: Point, person: Person) -> Bool {
  if point.scene >= world.scenes.size { return false }
  scene = world.scenes[point.scene]
  point.step <= scene.events.size
    and ends_in_room(scene.present, scene.events[..point.step], person)
}

// Whether the line has this person witness, tell, send or use a fact, or be whispered to, by name.
pub spec fn takes_part(act: Act, person: Person) -> Bool {
  match act {
    :witnessed(some(witnesses)) => witnesses.has(person)
    :told(by, some(hearers)) => by == person or hearers.has(person)
    :told(by, none) | :sent(by, _, _) | :used(by) => by == person
    :witnessed(none) | :enters(_) | :leaves(_) => false
  }
}

// Whether everyone who takes part in one of these events is in the room for it.
pub spec fn are_in_room_to_take_part(present: [Person], events: [Event]) -> Bool {
  every step in 0..events.size {
    every person: Person {
      if takes_part(events[step].act, person) { ends_in_room(present, events[..step], person) }
    }
  }
}

pub spec fn reaches(act: Act, person: Person, is_there: Bool) -> Bool {
  match act {
    :witnessed(witnesses) => if witnesses is some(named) { named.has(person) } else { is_there }
    :told(teller, none) => person != teller and is_there
    :told(_, some(hearers)) => hearers.has(person)
    :sent(_, to, _) => person == to
    :used(_) | :enters(_) | :leaves(_) => false
  }
}

// Whether the event at `link` is meant to pass the fact to this person.
pub spec fn addresses(world: World, link: Point, person: Person, fact: Fact) -> Bool {
  if not is_event(world, link) { return false }
  event = world.scenes[link.scene].events[link.step]
  event.fact == fact and reaches(event.act, person, is_in_room(world, link, person))
}

// Whether this person is in the room at `link`, and is named if it's a whisper.
pub spec fn is_in_earshot(world: World, link: Point, person: Person) -> Bool {
  is_event(world, link)
    and is_in_room(world, link, person)
    and if world.scenes[link.scene].events[link.step].act is :told(_, some(hearers)) {
      hearers.has(person)
    }
}

pub spec fn ever_enters(events: [Event], person: Person) -> Bool {
  any event in events { event.act is :enters(people) and people.has(person) }
}

// Whether the character is in this scene. With no character, any scene will do.
pub spec fn features(world: World, scene: Size, character: Person?) -> Bool {
  if scene >= world.scenes.size { return false }
  person = character else return true
  world.scenes[scene].present.has(person) or ever_enters(world.scenes[scene].events, person)
}

// Whether this is a telling, or a witnessing with no names, that doesn't reach someone in its
// scene.
pub spec fn misses(world: World, link: Point, person: Person) -> Bool {
  fact = fact_at(world, link) else return false
  world.scenes[link.scene].events[link.step].act is :told(_, _) | :witnessed(none)
    and features(world, link.scene, person)
    and not addresses(world, link, person, fact)
    and not relies_on(world, link, person, fact)
}

// In a scene with no entrances, exits or whispers, everyone hears everything.
pub proof fn nothing_open_is_missed(world: World, link: Point, person: Person) {
  claim if misses(world, link, person) { not is_all_in_the_open(world.scenes[link.scene].events) }
}
