// Why a chain only runs forward in time, and never in a circle.
part of rules

// News only travels forward through the timeline.
pub proof fn news_moves_forward(world: World, link: Point, point: Point) {
  claim if is_in_time(world, link, point) { is_listed_before(link, point) }
}

pub proof fn chains_are_grounded(world: World, links: [Point]) {
  require leads_to_witness(world, links)
  claim is_grounded(world, links[0])

  if links.size > 1 {
    chains_are_grounded(world, links[1..])
    news_moves_forward(world, links[1], links[0])
  }
}

// What reaches a teller in time is ahead of what they pass on, wherever that goes.
proof fn news_keeps_ahead(world: World, earlier: Point, link: Point, point: Point) {
  require is_in_time(world, earlier, link), is_in_time(world, link, point)
  claim is_in_time(world, earlier, point) and arrives_sooner(world, earlier, link)
}

// So each link of a chain is in time wherever its first link is, and ranks ahead of that.
proof fn chains_keep_ahead(world: World, links: [Point], point: Point, at: Size) {
  require leads_to_witness(world, links), is_in_time(world, links[0], point), at < links.size
  claim is_in_time(world, links[at], point)
  claim at == 0 or arrives_sooner(world, links[at], links[0])
  decreases at

  if at > 0 {
    chains_keep_ahead(world, links, point, at - 1)
    news_keeps_ahead(world, links[at], links[at - 1], point)
  }
}

// If someone were in a chain twice, their earlier source would have been the first to reach them.
pub proof fn traces_have_no_circle(
  world: World,
  links: [Point],
  person: Person,
  fact: Fact,
  point: Point,
) {
  require links.size > 0, is_trace(world, links, person, fact, point)
  claim has_no_circle(world, links, person, fact)
  claim every link in links { is_in_time(world, link, point) }
  decreases links.size

  prove every at in 0..links.size {
    is_in_time(world, links[at], point) and (at == 0 or arrives_sooner(world, links[at], links[0]))
  } by {
    chains_keep_ahead(world, links, point, at)
  }

  prove every at in 0..links.size { not relies_on(world, links[at], person, fact) }

  if world.scenes[links[0].scene].events[links[0].step].act is :told(teller, _)
      | :sent(teller, _, _) {
    traces_have_no_circle(world, links[1..], teller, fact, links[0])
  }
}
