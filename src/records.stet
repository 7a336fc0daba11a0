// The records that rules are learned from and run on.

// A missing value has to be spelled out, so that a misspelled field isn't taken for a missing one.
pub type Value = number(F64) | category(Text) | missing

// Maps each field's name to its value.
pub type Record = Map<Text, Value>

// A past decision.
pub data Example { record: Record, label: Text }

pub spec fn label_count(label: Str, examples: [Example], indexes: [Int]) -> Int {
  indexes.count(index => 0 <= index < examples.size and examples[index].label == label)
}

pub fn label_counts(examples: [Example], indexes: [Int]) -> Map<Text, Int> {
  claim result.is_empty() == indexes.is_empty()
  claim every _, count in result { count > 0 }
  claim every label: Text {
    (result.get(label) else 0) == label_count(label, examples, indexes)
  }

  var counts = Map<Text, Int>()
  for index in indexes { counts.increment(examples[index].label) }
  counts
}

// How many examples a fallback would get right.
pub fn most_votes(counts: Map<Text, Int>) -> Int {
  claim every _, count in counts { count <= result }

  counts.values().max() else 0
}

// More votes win, and a tie goes to the label that sorts first.
pub spec fn wins(label: Str, votes: Int, other: Str, other_votes: Int) -> Bool {
  votes > other_votes or (votes == other_votes and label <= other)
}

// Returns the label that most of these examples have. A tie goes to the one that sorts first.
pub fn commonest_label(examples: [Example], indexes: [Int]) -> Text? {
  claim (result is none) == indexes.is_empty()
  claim if result is some(best) {
    every other: Text {
      wins(best, label_count(best, examples, indexes), other, label_count(other, examples, indexes))
    }
  }

  counts = label_counts(examples, indexes)
  counts.keys().min_by(label => (-counts[label], label[..]))
}
