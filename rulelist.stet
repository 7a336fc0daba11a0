// Learns a short, readable first-match rule list from labeled records, around any rules that the
// caller has fixed.

pub module

import csv
import ./src/conditions
import ./src/harms
import ./src/learner
import ./src/lists
import ./src/meaning
import ./src/multiples
import ./src/options as choices
import ./src/problems
import ./src/promises
import ./src/records
import ./src/rules
import ./src/spreadsheets

pub type Value = records.Value
pub type Record = records.Record
pub type Example = records.Example

pub type Comparison = conditions.Comparison
pub type Threshold = conditions.Threshold
pub type Group = conditions.Group
pub type Test = conditions.Test
pub type Condition = conditions.Condition
pub type Rule = rules.Rule

pub type Options = choices.Options
pub type HeldOutPercent = choices.HeldOutPercent
pub type Step = multiples.Step
pub type RuleList = lists.RuleList
pub type Row = lists.Row
pub type Origin = lists.Origin
pub type Decision = lists.Decision

pub type Flaw = problems.Flaw
pub type BadField = problems.BadField
pub type BadExample = problems.BadExample
pub type NoExamples = problems.NoExamples
pub type UnknownForbiddenField = problems.UnknownForbiddenField
pub type ForbiddenInFixedRule = problems.ForbiddenInFixedRule
pub type UnknownStepField = problems.UnknownStepField
pub type StepForCategories = problems.StepForCategories
pub type BadCsv = spreadsheets.BadCsv

// Returns the fixed rules, then the learned ones, and last a fallback that matches every record.
// Each row has the counts that running the list on these examples gives.
pub fn learn(examples: [Example], options: Options = Options {}) -> RuleList
    fails BadExample | ForbiddenInFixedRule | NoExamples | StepForCategories | UnknownForbiddenField | UnknownStepField {
  claim succeeds == promises.is_good_input(examples, options)
  claim if fails BadExample { index, field, flaw } {
    meaning.has_flaw_at(examples, index, field, flaw)
  }

  claim if fails NoExamples {} { examples.is_empty() }
  claim if fails UnknownForbiddenField { field } {
    options.forbidden.has(field) and not promises.is_field(field, examples)
  }

  claim if fails ForbiddenInFixedRule { field, wording } {
    promises.is_forbidden_in_rule(field, wording, options)
  }

  claim if fails UnknownStepField { field } {
    options.steps.has(field) and not promises.is_field(field, examples)
  }

  claim if fails StepForCategories { field } {
    promises.is_step_for_categories(field, examples, options)
  }

  claim if succeeds {
    every example in examples { lists.can_run(result.rows, example.record) }
  }

  claim if succeeds { promises.keeps_promises(result.rows, examples, options) }
  claim if succeeds { promises.learns_in_steps(result.rows, options) }
  claim if succeeds { harms.counts_each_once(result.rows, examples) }
  claim if succeeds { harms.has_no_harmful_rule(result.rows, examples) }
  claim if succeeds {
    every label: Text {
      harms.is_no_worse_than(label, result.rows, options.fixed.size, examples)
    }
  }

  list = learner.learn(examples, options)
  proof harms.promises_prevent_harm(list, examples, options)
  list
}

// Reads one example from each row under a header. `label` names the column of decisions. The
// `numeric` columns hold numbers and the rest hold categories. A blank cell is a missing value, and
// a column with no name is left out.
pub fn read_csv(
  text: Str,
  label: Str,
  numeric: [Str],
  separator: csv.Separator = ',',
) -> List<Example> fails BadCsv | csv.ParseError {
  spreadsheets.read_csv(text, label, numeric, separator)
}
