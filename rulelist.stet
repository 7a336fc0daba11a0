// Learns a short, readable first-match rule list from labeled records, around any rules that the
// caller has fixed.

pub module

import ./src/conditions
import ./src/learner
import ./src/lists
import ./src/options as choices
import ./src/problems
import ./src/promises
import ./src/records
import ./src/rules

pub type Value = records.Value
pub type Record = records.Record
pub type Example = records.Example

pub type Comparison = conditions.Comparison
pub type Threshold = conditions.Threshold
pub type Test = conditions.Test
pub type Condition = conditions.Condition
pub type Rule = rules.Rule

pub type Options = choices.Options
pub type HeldOutPercent = choices.HeldOutPercent
pub type RuleList = lists.RuleList
pub type Row = lists.Row
pub type Origin = lists.Origin
pub type Decision = lists.Decision

pub type Flaw = problems.Flaw
pub type BadField = problems.BadField
pub type BadExample = problems.BadExample
pub type NoExamples = problems.NoExamples
pub type UnknownForbiddenField = problems.UnknownForbiddenField
pub type ForbiddenInFixedRule = problems.ForbiddenInFixedRule

// Returns the fixed rules, then the learned ones, and last a fallback that matches every record.
// Each row has the counts that running the list on these examples gives.
pub fn learn(examples: [Example], options: Options = Options {}) -> RuleList
    fails BadExample | ForbiddenInFixedRule | NoExamples | UnknownForbiddenField {
  claim if succeeds { promises.keeps_promises(result.rows, examples, options) }

  learner.learn(examples, options)
}
