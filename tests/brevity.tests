// Each learned rule has to earn its line in the table.
import random
import rulelist { Example, Options, Rule, learn }

const labels: List<Text> = ["a", "b", "c"]

// Each square of a 3 by 3 grid has its own odds for each label.
fn patchwork(seed: Int) -> List<Example> {
  var rng = random.new(seed)
  urns = List.filled_by(9, _ => List.filled_by(3, _ => labels[rng.below(labels.size)]))
  List.filled_by(360, at => Example {
    record: Map.of_pairs([("x", :number(F64(at % 3))), ("y", :category("{at % 9 / 3}"))]),
    label: urns[at % 9][rng.below(3)],
  })
}

// The odds of `b` rise gently with x, y and z, and a few flagged records all have one label.
fn slope(seed: Int) -> List<Example> {
  var rng = random.new(seed)
  flagged_label = labels[rng.between(1, 2)]
  List.filled_by(1500, at => {
    (x, y, z, is_flagged) = (rng.below(4), rng.below(4), rng.below(4), at < 15)
    Example {
      record: Map.of_pairs([
        ("x", :number(F64(x))),
        ("y", :number(F64(y))),
        ("z", :number(F64(z))),
        ("flag", :category("{is_flagged}")),
      ]),
      label: if is_flagged { flagged_label } else { labels[Int(rng.below(20) < x + y + z)] },
    }
  })
}

fn deciding(rules: [Rule], example: Example) -> Int {
  rules.find_where(rule => rule.matches(example.record)) else panic("the last rule always matches")
}

fn decisions(rules: [Rule], examples: [Example]) -> List<Text> {
  examples.map(example => rules[deciding(rules, example)].label)
}

// Whether some rule's label loses to another among its examples. Only the fallback can lose a tie.
fn has_outvoted_rule(rules: [Rule], examples: [Example]) -> Bool {
  for at, rule in rules {
    decided = examples.filter(example => deciding(rules, example) == at)
    own = decided.count(example => example.label == rule.label)
    for other in labels {
      votes = decided.count(example => example.label == other)
      if votes > own or (votes == own and at == rules.size - 1 and other < rule.label) {
        return true
      }
    }
  }

  false
}

test "no learned rule could be left out with the same decisions and promises" (seed: Int) {
  examples = patchwork(seed)
  rules = learn(examples, Options { max_conditions: each(1, 3) }).rows.map(row => row.rule)
  for at in 0..rules.size - 1 {
    others = rules[..at] + rules[at + 1..]
    expect decisions(others, examples) != decisions(rules, examples)
      or has_outvoted_rule(others, examples)
  }
}

fn mistake_count(rules: [Rule], examples: [Example]) -> Int {
  examples.count(example => rules[deciding(rules, example)].label != example.label)
}

test "nor could one be struck out for fewer mistakes, with or without a step" (seed: Int) {
  set_time_limit(120s)
  examples = if each(true, false) { patchwork(seed) } else { slope(seed) }
  options = each(Options {}, Options { steps: Map.of_pairs([("x", 1.5)]) })
  rules = learn(examples, options).rows.map(row => row.rule)
  for at in 0..rules.size - 1 {
    others = rules[..at] + rules[at + 1..]
    expect mistake_count(others, examples) >= mistake_count(rules, examples)
      or has_outvoted_rule(others, examples)
  }
}
