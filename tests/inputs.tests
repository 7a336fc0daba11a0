// Short ways to write records and options.
import rulelist { Options, Record, Rule, Step }

pub fn holding(field: Str, number: F64) -> Record { Map.of_pairs([(field, :number(number))]) }

pub fn stepping(field: Str, step: Step, seed: Int = 0) -> Options {
  Options { steps: Map.of_pairs([(field, step)]), seed }
}

pub fn fixing(wordings: [Str], others: Options = Options {}) -> Options {
  Options { ..others, fixed: wordings.map(wording => Rule.parse(wording)) }
}
