// When two names, or two statements, differ only in invisible characters.
part of rules

// The characters of a text that can be seen.
pub spec fn visible(text: Str) -> [Int] {
  utf8_chars(text).filter(code => not unicode.is_default_ignorable_spec(code))
}

// Whether no two of these people differ only in invisible characters.
pub spec fn has_no_twin_names(cast: [Person]) -> Bool {
  every person in cast {
    every other in cast {
      person == other or visible(Text(person)) != visible(Text(other))
    }
  }
}

// The same for what facts say.
pub spec fn has_no_twin_statements(statements: Map<Fact, Text>) -> Bool {
  every fact, statement in statements {
    every other, other_statement in statements {
      fact == other or visible(statement) != visible(other_statement)
    }
  }
}
