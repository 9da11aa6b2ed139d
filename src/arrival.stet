// When news gets to its audience: by what date, whether that's in time, and which news came first.
import ./date { Date }
import ./rules
import ./story { Point, World }

// The latest that the news at `link` may arrive. That's a letter's own date, or else when its scene
// is over. A lost letter has none.
pub fn latest_date(world: World, link: Point) -> Date? {
  match world.event(link).act {
    :sent(_, _, :arrives(date)) => date
    :sent(_, _, :takes(days)) => world.journeys[(world.scenes[link.scene].date, days)]
    :sent(_, _, :lost) => none
    else => world.scenes[link.scene].over_by
  }
}

// Whether the news at `link` is certain to have arrived by `point`.
pub fn is_in_time(world: World, link: Point, point: Point) -> Bool {
  claim if point.scene < world.scenes.size { result == rules.is_in_time(world, link, point) }

  if link.scene == point.scene and not world.event(link).act.is_letter() {
    return link.step < point.step
  }

  latest_date(world, link) is some(date) and date.is_before(world.scenes[point.scene].date)
}

// A key that sorts news by which arrived first. In a tie a letter comes last, and the timeline
// settles what's left. A lost letter, which only an explanation lists, goes by when it was sent.
pub fn rank(world: World, link: Point) -> ((Int, Int, Int, Int), Bool, Size, Size) {
  date = latest_date(world, link) else world.scenes[link.scene].date
  (date.latest(), world.event(link).act.is_letter(), link.scene, link.step)
}
