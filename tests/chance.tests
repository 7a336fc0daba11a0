// True groups are found among noise, and groups that only look good by chance aren't.
import random
import rulelist { Example, Options, RuleList, learn }
import ./insurance { draw_claims }
import ./reports { mistakes, wordings }

fn has_found_policy(list: RuleList, fresh: [Example]) -> Bool {
  fields = list.rows.flat_map(row => row.rule.conditions.map(condition => condition.field))
  list.rows.count(row => row.origin is :learned) <= 4
    and not fields.has("claim")
    and not fields.has("branch")
    and mistakes(list.recount(fresh)) * 100 < fresh.size
}

test "a policy with two groups is found in at least nine noisy histories of ten" {
  set_time_limit(120s)
  options = each(Options {}, Options { min_coverage: 100 })
  fresh = draw_claims(5000, branches: 200, noise: 0.0, seed: 99)
  lists = List.filled_by(10, seed => learn(draw_claims(5000, 200, 0.03, seed), options))
  expect lists.count(list => has_found_policy(list, fresh)) >= 9
}

// `chance_at` gives the chance of heads at each of 200 branches.
fn tosses(count: Size, seed: Int, chance_at: fn(Int) -> F64) -> List<Example> {
  var rng = random.new(seed)
  List.filled_by(count, id => {
    branch = rng.below(200)
    Example {
      record: Map.of_pairs([("claim", :category("{id}")), ("branch", :category("{branch}"))]),
      label: if rng.chance(chance_at(branch)) { "heads" } else { "tails" },
    }
  })
}

test "tossed coins at 200 branches give a rule at most one time in twenty" {
  lists = List.filled_by(20, seed => learn(tosses(2000, seed, _ => 0.5)))
  expect lists.count(list => list.rows.size > 1) <= 1
}

test "lucky branches don't get into a group along with the true ones" {
  examples = tosses(5000, each(0..5), branch => if branch < 4 { 0.95 } else { 0.25 })
  expect wordings(learn(examples))
    == ["if branch is one of (0, 1, 2, 3) then heads", "otherwise tails"]
}
