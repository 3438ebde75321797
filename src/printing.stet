// How a contradiction and its links read in a report.

part of contradiction

// Prints as "the bag says sand : cement = 3 : 1".
pub Link<K: Shown> is Shown {
  fn text(self) -> Text { quote(self, shows_place: false) }
}

// Statements that share a label are told apart by their places, as in "the bag (no. 3) says".
pub Contradiction<K: Shown> is Shown {
  fn text(self) -> Text {
    repeated = @repeated_labels()
    refused = quote(@refused, shows_place: repeated.has(@refused.statement.source))
    chain = @chain.map(link => quote(link, shows_place: repeated.has(link.statement.source)))
    disagreement = "{refused}, but {chain.join(", and ")}"
    if @chain.size == 1 { return disagreement }
    "{disagreement}, which makes {@refused.from} : {@refused.to} = {as_terms(@implied)}"
  }
}

// Returns the labels that two or more of the loop's statements have.
fn Contradiction.repeated_labels(self) -> Set<Str> {
  var seen = Set<Str>(), repeated = Set<Str>()
  seen.add(@refused.statement.source)
  for step in @chain {
    if not seen.add(step.statement.source) { repeated.add(step.statement.source) }
  }

  repeated
}

fn quote<K: Key + Copy + Owned + Shown>(step: Link<K>, shows_place: Bool) -> Text {
  place = if shows_place { " (no. {step.place})" } else { "" }
  "{step.statement.source}{place} says {step.from} : {step.to} = {as_terms(step.ratio)}"
}

fn as_terms(ratio: Fraction) -> Text { "{ratio.numerator} : {ratio.denominator}" }
