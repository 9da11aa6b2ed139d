import ./helpers { world_of }

fn knowledge_of(story: Str) -> Knowledge {
  Knowledge.new(world_of(["fact heir, Pip is the heir", story]))
}

// The lines by which the fact reached someone, as they enter the last scene.
fn chain_lines(story: Str, name: Str) -> List<Int> {
  known = knowledge_of(story)
  entering = Point.entering(known.world.scenes.size - 1)
  known.chain(Person(name), Fact("heir"), entering).map(link => known.world.event(link).line)
}

fn unsourced_lines(story: Str) -> List<Int> {
  known = knowledge_of(story)
  known.unsourced.map(point => known.world.event(point).line)
}

const birth = "scene 1-1-1, Birth\npresent Oda, Guard\nwitnessed heir by Oda\n"

test "a chain goes from teller to teller, even if it was written backward" {
  story = """
    scene 1-1-9, End
    scene 1-1-3, Letter
    present Maren
    sent heir by Maren, to Corvin, arrives 1-1-8
    scene 1-1-2, Confession
    present Oda, Maren, Maid
    told heir by Oda

    """
    + birth
  expect chain_lines(story, "Corvin") == [4, 7, 10] and chain_lines(story, "Maid") == [7, 10]
  expect chain_lines(story, "Guard").is_empty() and unsourced_lines(story).is_empty()
}

test "what's learned in a scene can be used after that line, but isn't known on entering" {
  story = birth + "used heir by Guard\ntold heir by Oda\nused heir by Guard"
  expect unsourced_lines(story) == [4] and chain_lines(story, "Oda").is_empty()
}

test "using a fact tells nobody" {
  expect unsourced_lines(birth + "used heir by Oda\nused heir by Guard") == [5]
}

test "a whisper reaches only those whom it names, from the next line on" {
  story = birth + """
    scene 1-1-2, Aside
    present Oda, Bo, Cy
    used heir by Bo
    told heir by Oda, to Bo
    used heir by Bo
    used heir by Cy
    scene 1-1-3, End
    """
  expect unsourced_lines(story) == [6, 9]
  expect chain_lines(story, "Bo") == [7, 3] and chain_lines(story, "Cy").is_empty()
}

test "a whisper needs a source" {
  expect unsourced_lines(birth + "told heir by Guard, to Oda") == [4]
}

test "what's said aloud or seen reaches those in the room at that line, who keep it" {
  story = birth + """
    scene 1-1-2, Hall
    present Oda, Gone, Back, Stays
    leaves Gone, Back
    enters Early
    {each("told heir by Oda", "witnessed heir")}
    leaves Early
    enters Back, Late
    scene 1-1-3, End
    """
  for name in ["Stays", "Early"] { expect chain_lines(story, name).first() == 8 }
  for name in ["Gone", "Back", "Late"] { expect chain_lines(story, name).is_empty() }
  expect unsourced_lines(story).is_empty()
}

test "a letter informs no one until it has certainly arrived" {
  (arrival, knows) = each(
    ("arrives 1-1-4", true),
    ("arrives 1-1-5 11:59", true),
    ("arrives 1-1-5 12:00", false),
    ("arrives 1-1-5", false),
    ("arrives 99999999999-1-1", false),
    ("never arrives", false),
  )
  story = birth + "sent heir by Oda, to Corvin, {arrival}\nscene 1-1-5 12:00, Court"
  expect chain_lines(story, "Corvin") == if knows { [4, 3] } else { [] }
}

test "a chain follows the news that arrived first, and not what was sent first" {
  story = birth + """
    sent heir by Oda, to Corvin, arrives 1-1-8
    sent heir by Oda, to Corvin, arrives 1-1-5
    scene 1-1-7, Visit
    present Oda, Corvin
    told heir by Oda
    scene 1-1-9, End
    """
  expect chain_lines(story, "Corvin") == [5, 3]
}

test "two people can't be each other's source" {
  story = """
    scene 1-1-1, Rumor
    present Ann, Bo
    told heir by Ann
    told heir by Bo
    sent heir by Bo, to Ann, arrives 1-1-1
    scene 1-1-2, End
    """
  expect unsourced_lines(story) == [3, 4, 5] and chain_lines(story, each("Ann", "Bo")).is_empty()
}

test "nothing passes between scenes that the dates don't put in order" {
  expect unsourced_lines(
    birth + "scene {each("1-1-1", "1-1-1 23:59")}, Next\npresent Oda\nused heir by Oda"
  ) == [6]
}

test "a world may be empty" { expect unsourced_lines("").is_empty() }

// The scene has no time, but it's over by the time that its letter arrives.
const quick_letter = birth + "sent heir by Oda, to Corvin, arrives 1-1-1 9:00\n"

test "a witness isn't traced to her own news coming back" {
  gossip = "scene 1-1-1 10:00, Gossip\npresent Oda, Corvin\ntold heir by Corvin\n"
  end = each("scene 1-1-1 11:00, End", "scene 1-1-2, End")
  expect chain_lines(quick_letter + gossip + end, "Oda") == [3]
}

test "a writer knows a fact once her letter about it has arrived" {
  (time, unsourced) = each(("9:01", List<Int>()), ("9:00", [7]), ("8:00", [7]))
  story = quick_letter + "scene 1-1-1 {time}, Alone\npresent Oda\nused heir by Oda"
  expect unsourced_lines(story) == unsourced
}

test "what's heard in a scene comes before a letter that's too late for that scene" {
  date = each("1-1-5", "1-1-5 12:00")
  letter = "sent heir by Oda, to Corvin, arrives {date}"
  visit = "scene {date}, Visit\npresent Oda, Corvin\n{letter}\ntold heir by Oda\nscene 1-1-9, End"
  expect chain_lines(birth + visit, "Corvin") == [7, 3]
}
