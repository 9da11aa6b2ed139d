// The facts that have been stated so far, each with one label and one statement.
import ./rules
import ./spelling
import ./story { Fact, Place }

// What a fact says, and the first place where it was stated.
data Stated { text: Text, place: Place }

pub type Facts {
  stated: Map<Fact, Stated> = Map(),
  labels: Map<Text, Fact> = Map(),  // by the spelling.key of their statements
}
  claim every fact, statement in @stated {
    spelling.key(statement.text) returns _ and @labels.get(spelling.key(statement.text)) == fact
  }

pub fn Facts.new() -> Facts { Facts {} }

pub fn Facts.has(self, fact: Fact) -> Bool { @stated.has(fact) }

// Adds a fact if it's new. If it clashes with one that's been stated, this returns the message.
pub fn Facts.add(edit self, fact: Fact, statement: Str, place: Place) -> Text? {
  // If two authors chose one label for two secrets, learning either would pass for both.
  if @stated.get(fact) is some(first) {
    if first.text == statement { return none }
    return "\"{fact}\" says something else at {first.place}"
  }

  // If they chose two labels for one secret, the same words could be both known and unknown.
  key = spelling.key(statement)
  if @labels.get(key) is some(other) {
    return "\"{fact}\" says the same as \"{other}\" at {@stated[other].place}"
  }

  @labels[key] = fact
  @stated[fact] = Stated { text: statement, place }
  none
}

pub fn Facts.statements(self) -> Map<Fact, Text> {
  claim story.can_be_told_apart(result) and rules.has_no_twin_statements(result)

  statements = Map.of_pairs(@stated.map((fact, statement) => (fact, statement.text)))
  prove every fact, statement in statements {
    every other, other_statement in statements {
      fact == other or rules.visible(statement) != rules.visible(other_statement)
    }
  } by {
    if fact != other { spelling.keys_rule_out_twins(statement, other_statement) }
  }

  statements
}
