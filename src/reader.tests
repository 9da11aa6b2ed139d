// What the reader makes of good files. refusals.tests has the bad ones.
import ./helpers { opening, world_of }

test "the scenes of all the books are put in story order" {
  sequel = "book Sequel\nscene 412-3-2, Noon, at last\nscene 9-1-1, Flashback"
  debut = "book Debut\nscene 412-3-2, Dawn\nscene 412-3-1 23:00, Eve"
  world = world_of(each([sequel, debut], [debut, sequel]))
  expect world.scenes.map(scene => "{scene.book}: {scene.title}")
    == ["Sequel: Flashback", "Debut: Eve", "Debut: Dawn", "Sequel: Noon, at last"]
}

test "a scene with no time is first in its day, even before one at midnight" {
  world = world_of(["scene 1-1-1 0:00, Midnight\nscene 1-1-1, Sometime"])
  expect world.scenes.map(scene => scene.title) == ["Sometime", "Midnight"]
}

test "comments, blank lines, odd spaces, CR LF and a byte-order mark are allowed" {
  world = world_of(["\u{feff}# Draft\r\n\r\n\tscene  1-1-1 ,  The\u{a0}end \r\n"])
  expect world.scenes.map(scene => "{scene.book}, {scene.place}, {scene.title}")
    == ["a.story, a.story:3, The end"]
}

test "no kind of line break lets a comment swallow the next line" {
  break_text = each("\n", "\r\n", "\r", "\u{b}", "\u{c}", "\u{85}", "\u{2028}", "\u{2029}")
  world = world_of([["# Draft", "", "scene 1-1-1, A"].join(break_text)])
  expect world.scenes.map(scene => scene.place.line) == [3]
}

test "each kind of event is read, in the order written" {
  world = world_of([
    opening.replace("Ash\n", "Ash, Oda, Pip\n") + """
      witnessed heir
      witnessed heir by Pip, Oda, Pip
      told heir by Heir to Ash
      told heir by Heir to Ash, to Pip, Oda, Pip
      sent heir by Heir to Ash, to bram, arrives 412-3-14 18:00
      sent heir by Oda, to Pip, never arrives
      used heir by Pip
      leaves Pip, Oda, Pip
      enters bram, Pip, bram
      """,
  ])
  (oda, ash, pip, bram) = (Person("Oda"), Person("Heir to Ash"), Person("Pip"), Person("bram"))
  expect world.cast == [bram, ash, oda, pip] and world.scenes[0].present == [oda, ash, pip]
  expect world.statements.get(Fact("heir")) == "Pip is the heir"
  expect world.scenes[0].events.map(event => event.act) == [
    :witnessed(none),
    :witnessed([pip, oda]),
    :told(ash, none),
    :told(ash, [pip, oda]),
    :sent(ash, bram, :arrives(Date { year: 412, month: 3, day: 14, time: 18 * 60 })),
    :sent(oda, pip, :lost),
    :used(pip),
    :leaves([pip, oda]),
    :enters([bram, pip]),
  ]
}

test "a letter may take from 1 to 99 days, with either word for them" {
  (count, unit) = (each(1, 2, 99), each("day", "days"))
  world = world_of([opening + "sent heir by Oda, to Pip, takes {count} {unit}"])
  expect world.scenes[0].events[0].act == :sent(Person("Oda"), Person("Pip"), :takes(count))
}

test "a damaged line is read or refused, and never crashes the reader" (at: u8, damage: Text) {
  line = "sent heir by Oda, to Pip, {each("arrives 412-3-15 09:30", "takes 15 days")}"
  cut = at % line.size
  _ = world_of([opening + line[..cut] + damage + line[cut + 1..]]) catch _ { return }
}
