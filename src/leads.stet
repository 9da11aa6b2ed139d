// Explains why a use has no source, by finding the events that nearly gave it one.
import ./knowledge { Knowledge }
import ./story { Fact, Person, Point }

// These are in order of how likely each is to be the author's slip.
pub type Reason =
  | unordered  // The dates can't say whether the news came first.
  | on_the_road
  | hearsay  // The teller had no source either.
  | lost_letter
  | later_in_scene
  | sent_in_scene  // No times could make this letter arrive first.
  | later

pub data Lead { reason: Reason, link: Point }

// For each reason, the first event that would have informed the person by `point` but for that.
pub fn find(known: Knowledge, person: Person, fact: Fact, point: Point) -> List<Lead> {
  var leads = List<Lead>()
  for index, scene in known.world.scenes {
    for step, event in scene.events {
      link = Point { scene: index, step }
      if event.fact == fact
          and known.world.audience(link).has(person)
          and reason_for(known, link, point) is some(reason) {
        leads.push(Lead { reason, link })
      }
    }
  }

  leads.sort_by(lead => {
    date = known.world.arrival(lead.link) else known.world.scenes[lead.link.scene].date
    (Int(lead.reason), date.latest())
  })

  leads.dedup_by(lead => lead.reason)
  leads
}

// None if the event did inform them, or if it's wrong in too many ways to be a near miss.
fn reason_for(known: Knowledge, link: Point, point: Point) -> Reason? {
  is_in_time = known.world.arrives_by(link, point)
  if known.unsourced.has(link) {
    return if is_in_time { :hearsay } else { none }
  }

  if is_in_time { return none }

  now = known.world.scenes[point.scene].date
  is_still_to_happen = now.is_before(known.world.scenes[link.scene].date)
  arrives = known.world.arrival(link)
    else return if is_still_to_happen { none } else { :lost_letter }
  if is_still_to_happen { return :later }
  if link.scene == point.scene and known.world.event(link).act is not :sent(_, _, _) {
    return :later_in_scene
  }

  if now.is_before(arrives) { return :on_the_road }
  if link.scene == point.scene { :sent_in_scene } else { :unordered }
}
