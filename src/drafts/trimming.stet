// Leaves out the learned rules that turn out to change no decision, or to add mistakes.
import ../cases { cases_at }
import ../counting { count_as_decided, right_count }
import ../deciding { decided_by, label_for, left_by }
import ../groups/earning { has_sound_groups }
import ../groups/shortening { shorten_groups }
import ../harms { is_harmful, mistake_count }
import ../lists { Row, first_match, gives_commonest_label }
import ../options { Options }
import ../promises {
  decided_or_left, has_good_groups, is_best_fallback, learns_in_steps, left_count,
}
import ../records { Example, commonest_label, label_count, label_counts }
import ../rules { Rule }
import ./drafts { is_sound_draft }
import ./lemmas {
  groups_stay_good, is_good_twin, leave_alike, mistakes_without_a_row, removing_a_row,
  rewording_a_row,
}

// The examples that a dropped rule hands down may change what a later rule is worth, or let its
// group take its shorter form. That form treats other categories the opposite way, which may in
// turn make a rule above it needless.
pub fn trim(rows: [Row], fallback: Str, examples: [Example], options: Options) -> List<Row> {
  proved require is_sound_draft(rows, examples, options)
  proved require is_best_fallback(fallback, rows, examples)
  claim is_sound_draft(result, examples, options) and result.size <= rows.size
  claim is_best_fallback(fallback, result, examples)
  claim result.size == options.fixed.size or result[result.size - 1].rule.label != fallback
  claim if learns_in_steps(rows, options) { learns_in_steps(result, options) }
  claim every at in options.fixed.size..result.size {
    not is_harmful(result, at, fallback, examples)
  }

  var kept = copy rows
  loop {
    decreases kept.size

    fewer = drop_needless(kept, fallback, examples, options)
    if fewer.size == kept.size { return fewer }
    kept = reword(fewer, examples, options)
  }
}

// It works upward, since dropping a rule often makes one above it needless.
fn drop_needless(rows: [Row], fallback: Str, examples: [Example], options: Options) -> List<Row> {
  proved require is_sound_draft(rows, examples, options)
  proved require is_best_fallback(fallback, rows, examples)
  claim is_sound_draft(result, examples, options) and result.size <= rows.size
  claim is_best_fallback(fallback, result, examples)
  claim result.size == options.fixed.size or result[result.size - 1].rule.label != fallback
  claim if learns_in_steps(rows, options) { learns_in_steps(result, options) }
  claim if result.size == rows.size {
    every at in options.fixed.size..result.size { not is_harmful(result, at, fallback, examples) }
  }

  var kept = copy rows
  for at in reverse options.fixed.size..rows.size {
    invariant is_sound_draft(kept, examples, options) and at <= kept.size <= rows.size
    invariant is_best_fallback(fallback, kept, examples)
    invariant kept.size == at or kept[kept.size - 1].rule.label != fallback

    // While nothing has been dropped, none of the rules that it has looked at is harmful.
    invariant if kept.size == rows.size {
      every below in at..kept.size { not is_harmful(kept, below, fallback, examples) }
    }

    others = kept[..at] + kept[at + 1..]
    proof removing_a_row(kept, at, examples)
    proof decided_or_left(kept, at, examples)
    if is_needless(kept, at, fallback, examples) and labels_stand(others, at, fallback, examples) {
      prove every place in options.fixed.size..others.size {
        has_good_groups(others[place].rule, others[..place], examples, options.max_group_size)
      } by {
        groups_stay_good(
          others[place].rule,
          kept[..if place < at { place } else { place + 1 }],
          others[..place],
          examples,
          options,
        )
      }

      kept = others
    }
  }

  kept
}

// Shortens the learned rules' groups, without changing which examples each rule decides.
fn reword(rows: [Row], examples: [Example], options: Options) -> List<Row> {
  proved require is_sound_draft(rows, examples, options)
  claim is_sound_draft(result, examples, options) and result.size == rows.size
  claim leave_alike(result, rows, examples)
  claim if learns_in_steps(rows, options) { learns_in_steps(result, options) }

  var reworded = copy rows
  for at in options.fixed.size..rows.size {
    twin = shorter_twin(reworded[at].rule, reworded[..at], examples, options.max_group_size)
      else continue
    spec before = reworded
    reworded[at].rule = twin
    proof rewording_a_row(before, reworded, at, examples, options)
  }

  reworded
}

// Returns the rule with its groups shortened, if it then decides the same examples.
fn shorter_twin(rule: Rule, above: [Row], examples: [Example], max_group_size: Size) -> Rule? {
  claim if result is some(twin) { is_good_twin(twin, rule, above, examples, max_group_size) }

  reaching = left_by(above, examples)
  cases = cases_at(reaching, rule.label, examples)
  twin = Rule.new(try shorten_groups(rule.conditions, examples, cases), rule.label)
  is_alike = examples.all(example => {
    twin.matches(example.record) == rule.matches(example.record)
      or first_match(above, example.record) is not none
  })

  if is_alike and has_sound_groups(twin, examples, reaching, max_group_size) { twin } else { none }
}

// Whether the rows below would give the rule's examples the same label, or make fewer mistakes.
fn is_needless(rows: [Row], at: Size, fallback: Str, examples: [Example]) -> Bool {
  require at < rows.size
  claim if at == rows.size - 1 and rows[at].rule.label == fallback { result }
  claim if is_harmful(rows, at, fallback, examples) { result }

  decided = decided_by(rows, at, examples)
  is_idle = decided.all(
    index => rows[at].rule.label == label_for(examples[index].record, rows[at + 1..], fallback)
  )
  is_idle or saved_by(rows, at, fallback, examples, decided) < 0
}

// How many fewer mistakes the list makes with this rule than without it, given what it decides.
pub fn saved_by(rows: [Row], at: Size, fallback: Str, examples: [Example], decided: [Int]) -> Int {
  proved require count_as_decided(decided, rows, at, examples, examples)

  spec others = rows[..at] + rows[at + 1..]

  claim result
    == mistake_count(others, fallback, examples) - mistake_count(rows, fallback, examples)

  with_it = decided.count(index => examples[index].label == rows[at].rule.label)
  without_it = decided.count(index => {
    examples[index].label == label_for(examples[index].record, rows[at + 1..], fallback)
  })

  prove without_it == right_count(rows[at + 1..], fallback, examples, decided)
  proof mistakes_without_a_row(rows, at, fallback, examples)
  with_it - without_it
}

// Whether the rules from this position on, and the fallback, each give their examples' commonest
// label. The mistakes that a dropped rule hands down could outvote one of them.
fn labels_stand(rows: [Row], from: Size, fallback: Str, examples: [Example]) -> Bool {
  claim result
    == (left_count(rows, examples) > 0
      and is_best_fallback(fallback, rows, examples)
      and every at in from..rows.size { gives_commonest_label(rows, at, examples) })

  for at in from..rows.size {
    votes = label_counts(examples, decided_by(rows, at, examples))
    own = votes.get(rows[at].rule.label) else 0
    if votes.any((_, count) => count > own) { return false }
  }

  commonest_label(examples, left_by(rows, examples)) is some(label) and label == fallback
}
