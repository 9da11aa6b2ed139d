// What each list on the screen has to hold.
part of rules

// Whether this is the list to show of what the person knows by `point`: the first source of each
// such fact, once, with the latest to arrive at the top.
pub spec fn lists_knowledge(world: World, links: [Point], person: Person, point: Point) -> Bool {
  every link in links {
    fact_at(world, link) is some(fact) and is_first_source(world, link, person, fact, point)
  }
    and every fact: Fact {
      if knows(world, person, fact, point) {
        any link in links { fact_at(world, link) == fact }
      }
    }
    and every j in 0..links.size {
      every i in 0..j {
        fact_at(world, links[i]) != fact_at(world, links[j])
          and arrives_sooner(world, links[j], links[i])
      }
    }
}

// Whether these are all the scenes that feature the character, once each and in order.
pub spec fn lists_scenes(world: World, scenes: [Size], character: Person?) -> Bool {
  every i in 1..scenes.size { scenes[i - 1] < scenes[i] }
    and every scene: Size { scenes.has(scene) == features(world, scene, character) }
}

// Whether these are all the character's uses with no source, once each and in order. With no
// character, that's everyone's.
pub spec fn lists_unsourced(world: World, points: [Point], character: Person?) -> Bool {
  is_in_story_order(points) and every point: Point {
    points.has(point)
      == (fact_at(world, point) is some(fact)
        and not is_grounded(world, point)
        and if character is some(person) { relies_on(world, point, person, fact) } else { true })
  }
}
