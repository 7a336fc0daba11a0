// Made-up histories for the other tests, which follow known policies.
import random { Rng }
import rulelist { Example, RuleList }

const labels: List<Text> = ["approve", "deny", "review"]

// `noise` is the share of the labels that are drawn at random. No label depends on `age` or `id`.
pub fn loans(count: Size, noise: F64, seed: Int) -> List<Example> {
  var rng = random.new(seed)
  List.filled_by(count, id => loan(id, noise, edit rng))
}

fn loan(id: Int, noise: F64, edit rng: Rng) -> Example {
  (score, amount) = (rng.between(300, 850), rng.between(1, 500) * 100)
  home = ["owned", "rented", "other"][rng.below(3)]
  has_score = rng.chance(0.9)
  label: Text = if rng.chance(noise) {
    labels[rng.below(labels.size)]
  } else if not has_score {
    "review"
  } else if score < 400 or (amount > 30_000 and home == "rented") {
    "deny"
  } else {
    "approve"
  }

  Example {
    record: Map.of_pairs([
      ("id", :category("loan-{id}")),
      ("age", :number(F64(rng.between(18, 80)))),
      ("score", if has_score { :number(F64(score)) } else { :missing }),
      ("amount", :number(F64(amount))),
      ("home", :category(home)),
    ]),
    label,
  }
}

// There's one record for each amount from 1 to 1,000.
pub fn reviewing_over(limit: Int) -> List<Example> {
  List.filled_by(1000, at => Example {
    record: Map.of_pairs([("amount", :number(F64(at + 1)))]),
    label: if at + 1 > limit { "review" } else { "pay" },
  })
}

pub fn wordings(list: RuleList) -> List<Text> { list.rows.map(row => row.rule.wording) }

// Each rule's wording, with its coverage and its mistakes.
pub fn summary(list: RuleList) -> List<Text> {
  list.rows.map(row => "{row.rule} ({row.covered}, {row.mistakes})")
}

pub fn mistakes(list: RuleList) -> Int { list.rows.sum(row => row.mistakes) }
