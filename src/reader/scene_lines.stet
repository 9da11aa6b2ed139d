// The lines inside a scene: who is present, who comes and goes, and what happens to each fact.
part of reader

fn Reader.read_present(edit self, names: Str) {
  has_begun = not @scene().stage.events.is_empty()

  // If this is the next scene's, its events would be shown to the people in this one.
  if @scene().roll_call is some(first) {
    advice = if has_begun { `, or use "enters" for a latecomer` } else { "" }
    fail @mistake(
      "this scene already has a \"present\" line, at {first}: a \"scene\" line may be missing, or else put the names on one line{advice}"
    )
  }

  if has_begun {
    fail @mistake("say who is present before anything happens, and use \"enters\" for a latecomer")
  }

  @scene().roll_call = @place
  for name in names.split(',') {
    person = @read_name(name, :anyone)
    @scene().stage.add_present(person)
  }
}

fn Reader.read_enters(edit self, names: Str) {
  claim if fails Mistake(mistake) { mistake.place == old @place }

  if names.is_empty() { fail @mistake("write: enters NAME, NAME") }
  var people = Set<Person>()
  for name in names.split(',') {
    person = @read_name(name, :anyone)
    if @scene().stage.room.has(person) {
      since = @last_exit(person).map(exit => ", having come back since leaving at {exit}")
      fail @mistake("\"{person}\" is already in the room{since else ""}")
    }

    people.add(person)
  }

  @add_event(none, :enters(people.into_list()))
}

fn Reader.read_leaves(edit self, names: Str) {
  if names.is_empty() { fail @mistake("write: leaves NAME, NAME") }
  people = @read_names_in_room(names)
  for person in people { @scene().exits[person] = @place.line }
  @add_event(none, :leaves(people))
}

fn Reader.read_witnessed(edit self, text: Str) {
  if not text.is_empty() and not text.has(' ') {
    if @scene().stage.room.is_empty() { fail @mistake("nobody is present to witness this") }
    return @add_event(Fact(text), :witnessed(none))
  }

  (fact, names) =
    cut_at_by(text) else fail @mistake("write: witnessed FACT, or witnessed FACT by NAME, NAME")
  witnesses = @read_names_in_room(names)
  @add_event(fact, :witnessed(witnesses))
}

fn Reader.read_told(edit self, text: Str) {
  usage = "write: told FACT by NAME, or told FACT by NAME, to NAME, NAME"
  (fact, rest) = cut_at_by(text) else fail @mistake(usage)
  (name, address) = rest.cut(',')
  teller = @read_name(name, :in_room)
  whispered = address else return @add_event(fact, :told(teller, none))
  hearers = @read_names_in_room(whispered.trim().strip_prefix("to ") else fail @mistake(usage))
  if hearers.has(teller) { fail @mistake("\"{teller}\" can't whisper to themselves") }
  @add_event(fact, :told(teller, hearers))
}

fn Reader.read_used(edit self, text: Str) {
  (fact, name) = cut_at_by(text) else fail @mistake("write: used FACT by NAME")
  speaker = @read_name(name, :in_room)
  @add_event(fact, :used(speaker))
}

const sent_usage =
  "write: sent FACT by NAME, to NAME, arrives DATE (or: takes N days, or: never arrives)"

fn Reader.read_sent(edit self, text: Str) {
  usage = @mistake(sent_usage)
  (fact, rest) = cut_at_by(text) else fail usage
  [writer_name, address, ending] = rest.split(',').map(part => part.trim()) else fail usage
  writer = @read_name(writer_name, :in_room)
  recipient = @read_name(address.strip_prefix("to ") else fail usage, :anyone)
  @add_event(fact, :sent(writer, recipient, @read_delivery(ending)))
}

fn Reader.read_delivery(self, text: Str) -> Delivery {
  if text == "never arrives" { return :lost }
  if text.strip_prefix("takes ") is some(length) { return :takes(@read_days(length)) }

  arrives = @read_date(text.strip_prefix("arrives ") else fail @mistake(sent_usage))
  if arrives.is_before(@scene().date) {
    fail @mistake("this letter arrives before it's sent, on {@scene().date}")
  }

  :arrives(arrives)
}

fn Reader.read_days(self, text: Str) -> Days {
  (number, some("day" | "days")) = text.cut(' ') else fail @mistake(sent_usage)
  if number.parse_digits(10) is some(count) and Days.of(count) is some(days) { return days }
  fail @mistake("a letter takes from 1 to 99 days, in digits, not \"{number}\"")
}

fn Reader.add_event(edit self, take fact: Fact?, take act: Act) {
  proved require every person: Person {
    if rules.takes_part(act, person) { @is_in_room(person) }
  }

  event = Event { fact, act, line: @place.line }
  @scene().stage.add_event(event)
}

// Splits "FACT by REST".
fn cut_at_by(text: Str) -> (Fact, Str)? {
  (label, rest) = text.cut(' ')
  (Fact(label), try (try rest).strip_prefix("by "))
}
