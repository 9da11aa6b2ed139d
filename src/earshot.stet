// Who is in the room as a scene goes on, and so whom each of its lines reaches.
import ./rules
import ./story { Act, Event, Person, Point, World }

// The lines of a scene so far, and whom they leave in the room.
pub type Stage {
  pub readonly present: List<Person> = [],
  pub readonly events: List<Event> = [],
  pub readonly room: Set<Person> = Set(),
}
  claim every person: Person {
    @room.has(person) == rules.ends_in_room(@present, @events, person)
  }
  claim rules.are_in_room_to_take_part(@present, @events)

pub fn Stage.new() -> Stage { Stage {} }

pub fn Stage.add_present(edit self, take person: Person) {
  require @events.is_empty()

  if @room.add(person) { @present.push(person) }
}

pub fn Stage.add_event(edit self, take event: Event) {
  proved require every person: Person {
    if rules.takes_part(event.act, person) { @room.has(person) }
  }

  follow(edit @room, event.act)
  @events.push(event)
}

pub fn Stage.finish(take self) -> (List<Person>, List<Event>) { (@present, @events) }

// Brings the set of people in the room up to date with one more line.
pub fn follow(edit room: Set<Person>, act: Act) {
  claim every person: Person {
    room.has(person) == rules.is_in_room_after(act, person, (old room).has(person))
  }

  match act {
    :enters(people) => room.extend(people)
    :leaves(people) => for person in people { room.swap_remove(person) }
    else => {}
  }
}

// The people whom a line is meant to inform, given who is in the room for it.
pub fn audience(act: Act, room: Set<Person>) -> List<Person> {
  claim every person: Person {
    result.has(person) == rules.reaches(act, person, room.has(person))
  }

  match act {
    :witnessed(none) => room.keys()
    :told(teller, none) => room.keys().filter(person => person != teller)
    :witnessed(some(people)) | :told(_, some(people)) => people
    :sent(_, to, _) => [to]
    :used(_) | :enters(_) | :leaves(_) => []
  }
}

// The rest follow one person, so that a search for them needn't keep track of the whole room.
pub fn is_in_room_after(act: Act, person: Person, was_in_room: Bool) -> Bool {
  match act {
    :enters(people) => was_in_room or people.has(person)
    :leaves(people) => was_in_room and not people.has(person)
    else => was_in_room
  }
}

pub fn reaches(act: Act, person: Person, is_in_room: Bool) -> Bool {
  match act {
    :witnessed(none) => is_in_room
    :told(teller, none) => is_in_room and person != teller
    :witnessed(some(people)) | :told(_, some(people)) => people.has(person)
    :sent(_, to, _) => person == to
    :used(_) | :enters(_) | :leaves(_) => false
  }
}

// Whether someone who is in the scene misses this line.
pub fn misses(act: Act, person: Person, is_in_room: Bool) -> Bool {
  match act {
    :witnessed(none) => not is_in_room
    :told(teller, _) => person != teller and not reaches(act, person, is_in_room)
    else => false
  }
}

pub fn missed_steps(world: World, index: Size, person: Person) -> Set<Size> {
  claim every step: Size {
    result.has(step) == rules.misses(world, Point { scene: index, step }, person)
  }

  scene = world.scenes[index]
  var missed = Set<Size>(), is_in_room = scene.present.has(person)
  if not scene.features(person) { return missed }
  for step, event in scene.events {
    invariant is_in_room == rules.is_in_room(world, Point { scene: index, step }, person)
    invariant every other: Size {
      missed.has(other)
        == (other < step and rules.misses(world, Point { scene: index, step: other }, person))
    }

    if misses(event.act, person, is_in_room) { missed.add(step) }
    is_in_room = is_in_room_after(event.act, person, is_in_room)
  }

  missed
}
