// Examples and rules for the modules' own tests.
import ./cases { Case }
import ./conditions { Condition }
import ./lists { Row }
import ./records { Example }
import ./rules { Rule }
import ./search/columns { Column }

// Each point of a grid, with x and y from 0 to 9.
pub data Grid { examples: List<Example>, columns: List<Column>, cases: List<Case> }

// Each point is there twice, once to grow on and once held out, and the two may disagree.
pub fn Grid.new(growing: fn(Int, Int) -> Bool, held_out: fn(Int, Int) -> Bool) -> Grid {
  var examples = List<Example>(), cases = List<Case>()
  for index in 0..200 {
    (x, y, is_held_out) = (index % 10, index / 10 % 10, index >= 100)
    is_positive = if is_held_out { held_out(x, y) } else { growing(x, y) }
    cases.push(Case { index, is_positive, is_held_out })
    examples.push(Example {
      record: Map.of_pairs([("x", :number(F64(x))), ("y", :number(F64(y)))]),
      label: if is_positive { "yes" } else { "no" },
    })
  }

  Grid { columns: [Column.new("x", examples), Column.new("y", examples)], examples, cases }
}

pub fn corner(x: Int, y: Int) -> Bool { x >= 5 and y < 3 }

pub fn conditions_of(text: Str) -> List<Condition> { Rule.parse("if {text} then yes").conditions }

pub fn learned_rows(wordings: [Str]) -> List<Row> {
  wordings.map(wording => Row { rule: Rule.parse(wording), origin: :learned })
}

// Each example is written as three letters: its x, its y and its label.
pub fn spelled(history: Str) -> List<Example> {
  history.words().map(word => Example {
    record: Map.of_pairs([("x", :category(word[..1])), ("y", :category(word[1..2]))]),
    label: word[2..],
  })
}

pub fn positions(examples: [Example]) -> List<Int> { List.filled_by(examples.size, index => index) }
