import ./helpers { world_of }

// Ann knows the fact, Cy doesn't, and Bo uses it on line 6. Returns each near miss's reason and
// line.
fn near_misses_after(more: Str) -> List<(Reason, Int)> {
  story = """
    scene 1-1-1, Birth
    present Ann
    witnessed heir
    scene 1-1-5 12:00, Court
    present Ann, Bo
    used heir by Bo

    """
  known = Knowledge.new(world_of(["fact heir, Pip is the heir", story + more]))
  use = known.unsourced.keys().first_where(point => known.world.event(point).line == 6)
    else panic("Bo has a source")
  near_misses(known, Person("Bo"), Fact("heir"), use)
    .map(near_miss => (near_miss.reason, known.world.event(near_miss.link).line))
}

fn scene_on(date: Str, line: Str) -> Text { "scene {date}, Other\npresent Ann, Bo, Cy\n{line}\n" }

test "each kind of near miss is told apart" {
  (date, line, reason) = each(
    ("1-1-5", "told heir by Ann", Reason.unordered),
    ("1-1-2", "sent heir by Ann, to Bo, arrives 1-1-5", Reason.unordered),
    ("1-1-2", "sent heir by Ann, to Bo, arrives 1-1-6", Reason.on_the_road),
    ("1-1-2", "sent heir by Ann, to Bo, takes 3 days", Reason.unordered),
    ("1-1-2", "sent heir by Ann, to Bo, takes 4 days", Reason.on_the_road),
    ("1-1-2", "told heir by Cy", Reason.hearsay),
    ("1-1-5", "told heir by Cy", Reason.unordered_hearsay),
    ("1-1-2", "sent heir by Cy, to Bo, arrives 1-1-5 12:00", Reason.unordered_hearsay),
    ("0-12-28", "sent heir by Cy, to Bo, takes 99 days", Reason.unordered_hearsay),
    ("1-1-2", "sent heir by Ann, to Bo, never arrives", Reason.lost_letter),
    ("1-1-6", "witnessed heir", Reason.later),
    ("1-1-5 15:00", "sent heir by Ann, to Bo, arrives 1-1-5", Reason.later),
  )
  expect near_misses_after(scene_on(date, line)) == [(reason, 9)]
  expect near_misses_after("told heir by Ann") == [(:later_in_scene, 7)]
}

test "a letter that's sent in the same scene isn't blamed on missing times" {
  letter = "sent heir by Ann, to Bo, arrives {each("1-1-5", "1-1-5 12:00")}"
  expect near_misses_after(letter) == [(:sent_in_scene, 7)]
}

test "a letter from an earlier month isn't said to be on the road, since it may have come" {
  letter = "witnessed heir by Ann\nsent heir by Ann, to Bo, takes {each(5, 6, 99)} days"
  expect near_misses_after(scene_on("0-12-28", letter)) == [(:uncounted, 10)]
}

test "what wouldn't have helped isn't a near miss" {
  (date, line) = each(
    ("1-1-2", "sent heir by Ann, to Cy, arrives 1-1-3"),
    ("1-1-2", "used heir by Ann"),
    ("1-1-6", "told heir by Cy"),
    ("1-1-5 12:01", "sent heir by Cy, to Bo, arrives 1-1-5"),
    ("1-1-2", "sent heir by Cy, to Bo, never arrives"),
    ("1-1-6", "sent heir by Ann, to Bo, never arrives"),
  )
  expect near_misses_after(scene_on(date, line)).is_empty()
}

test "only the first near miss of each kind is given" {
  slow_letter = scene_on("1-1-6", "sent heir by Ann, to Bo, arrives 1-1-9")
  more = slow_letter + scene_on("1-1-7", "told heir by Ann") + scene_on("1-1-2", "told heir by Cy")
  expect near_misses_after(more) == [(:hearsay, 15), (:later, 12)]
}

test "a letter from a scene with no time shows that later news is too late for it" {
  letter = "witnessed tunnel\nsent tunnel by Bo, to Cy, arrives 1-1-1 9:00\n"
  story = "scene 1-1-1, A\npresent Bo\nused heir by Bo\n{letter}"
  (time, reason) =
    each(("8:00", Reason.unordered), ("9:00", Reason.unordered), ("9:01", Reason.later))
  later = scene_on("1-1-1 {time}", "witnessed heir")
  known = Knowledge.new(world_of(["fact heir, H\nfact tunnel, T", story + later]))
  expect near_misses(known, Person("Bo"), Fact("heir"), Point.entering(0))
      .map(near_miss => near_miss.reason)
    == [reason]
}
