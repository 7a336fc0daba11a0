// Made-up histories for the other tests, which follow known policies.
import random { Rng }
import rulelist { Example }
import ./inputs { holding }

const labels: List<Text> = ["approve", "deny", "review"]

// `noise` is the share of the labels that are drawn at random. No label depends on `age` or `id`.
pub fn loans(count: Size, noise: F64, seed: Int) -> List<Example> {
  var rng = random.new(seed)
  List.filled_by(count, id => loan(id, noise, edit rng))
}

fn loan(id: Int, noise: F64, edit rng: Rng) -> Example {
  (score, amount) = (rng.between(300, 850), rng.between(1, 500) * 100)
  home = ["owned", "rented", "other"][rng.below(3)]
  has_score = rng.chance(0.9)
  label: Text = if rng.chance(noise) {
    labels[rng.below(labels.size)]
  } else if not has_score {
    "review"
  } else if score < 400 or (amount > 30_000 and home == "rented") {
    "deny"
  } else {
    "approve"
  }

  Example {
    record: Map.of_pairs([
      ("id", :category("loan-{id}")),
      ("age", :number(F64(rng.between(18, 80)))),
      ("score", if has_score { :number(F64(score)) } else { :missing }),
      ("amount", :number(F64(amount))),
      ("home", :category(home)),
    ]),
    label,
  }
}

// There's one record for each amount from 1 to 1,000.
pub fn reviewing_over(limit: Int) -> List<Example> {
  List.filled_by(1000, at => Example {
    record: holding("amount", F64(at + 1)),
    label: if at + 1 > limit { "review" } else { "pay" },
  })
}

// Each of 30 vendors has each amount from 10 to 200 twice. Over 150, all but three are reviewed.
pub fn invoices() -> List<Example> {
  List.filled_by(1200, at => {
    (vendor, amount) = (at / 40 + 1, (at % 20 + 1) * 10)
    name: Text = if vendor == 17 { "v17(old)" } else { "v{vendor.zero_pad(2)}" }
    Example {
      record: Map.of_pairs([("vendor", :category(name)), ("amount", :number(F64(amount)))]),
      label: if amount > 150 and vendor is not 4 | 9 | 17 { "review" } else { "pay" },
    }
  })
}
