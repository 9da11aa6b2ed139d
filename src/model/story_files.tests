// Writes a model's scenes as story files, and has the program read them.
import random
import ../helpers
import ../story { World }
import ./model { Model }
import ./random_worlds { pick }
import ./sketches { Line, Sketch, When, facts }

const apostrophes = ['\'', '\u{2019}', '\u{2018}', '\u{2bc}']
const hyphens = ['-', '\u{2010}', '\u{2011}', '\u{2013}']

// Text as someone may type it, with any kind of apostrophe or hyphen for each one.
pub fn retyped(edit rng: random.Rng, text: Str) -> Text {
  var typed = ""
  for c in text.chars {
    typed.push_char(match c {
      '\'' => pick(edit rng, apostrophes)
      '-' => pick(edit rng, hyphens)
      else => c
    })
  }

  typed
}

fn date_text(when: When) -> Text {
  minute = when.minute else return "{when.year}-{when.month}-{when.day}"
  "{when.year}-{when.month}-{when.day} {minute / 60}:{(minute % 60).zero_pad(2)}"
}

// A scene's title is its position in the model.
fn scene_text(sketch: Sketch, index: Int, edit rng: random.Rng) -> Text {
  var text = "book B{sketch.book}\nscene {date_text(sketch.when)}, {index}\n"
  if not sketch.present.is_empty() {
    text.add("present {retyped(edit rng, sketch.present.join(", "))}\n")
  }

  for Line { who: speaker, deed, fact } in sketch.lines {
    who = retyped(edit rng, speaker)
    text.add(match deed {
      :sees([]) => "witnessed {fact}\n"
      :sees(witnesses) => "witnessed {fact} by {retyped(edit rng, witnesses.join(", "))}\n"
      :says => "told {fact} by {who}\n"
      :whispers(to) => "told {fact} by {who}, to {retyped(edit rng, to.join(", "))}\n"
      :enters(people) => "enters {retyped(edit rng, people.join(", "))}\n"
      :leaves(people) => "leaves {retyped(edit rng, people.join(", "))}\n"
      :uses => "used {fact} by {who}\n"
      :writes(to, _, some(days)) => {
        unit = pick(edit rng, ["day", "days"])
        "sent {fact} by {who}, to {retyped(edit rng, to)}, takes {days} {unit}\n"
      }
      :writes(to, arrives, none) => {
        arrival: Text = if arrives is some(when) {
          "arrives {date_text(when)}"
        } else {
          "never arrives"
        }

        "sent {fact} by {who}, to {retyped(edit rng, to)}, {arrival}\n"
      }
    })
  }

  text
}

// The model's scenes, written out in three files.
pub fn texts_of(model: Model) -> List<Text> {
  statements = facts.map(fact => "fact {fact}, Secret of the {fact}\n").join("")
  var files = List.filled(3, statements), rng = random.new(model.seed)
  for index, sketch in model.sketches {
    files[sketch.file].add(scene_text(sketch, index, edit rng))
  }

  files
}

pub fn world_of(model: Model) -> World { helpers.world_of(texts_of(model).map(text => text[..])) }
