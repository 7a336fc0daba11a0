// What the caller asks of the list.
import ./multiples { Step }
import ./rules { Rule }

pub type HeldOutPercent = Int where 0 < it < 100

pub data Options {
  // These go at the top of the list, in this order. The limits below don't apply to them.
  fixed: List<Rule> = [],
  // No rule may test these fields.
  forbidden: List<Text> = [],
  // Each learned threshold on one of these fields is a whole multiple of its step.
  steps: Map<Text, Step> = Map(),
  // The most rules to learn, not counting the fallback.
  max_rules: Size = 10,
  // The most conditions in a learned rule.
  max_conditions: Size = 3,
  // The most names in a learned group of categories. At 0 or 1, no group is learned.
  max_group_size: Size = 15,
  // The fewest examples that a learned rule may decide.
  min_coverage: Size = 5,
  // The share of the examples that each rule is pruned against, and not grown on.
  held_out_percent: HeldOutPercent = 33,
  // Chooses which examples are held out.
  seed: Int = 0,
}

pub fn allows_groups(options: Options) -> Bool { options.max_group_size > 1 }
