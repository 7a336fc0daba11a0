// Made-up insurance claims for a test and a script, whose policy names two groups of categories.
import random
import rulelist { Example }

const labels: List<Text> = ["review", "deny", "pay"]

// `noise` is the share of the labels that are drawn again. None depends on `claim` or `branch`.
pub fn draw_claims(count: Size, branches: Int, noise: F64, seed: Int) -> List<Example> {
  var rng = random.new(seed)
  List.filled_by(count, id => {
    (state, kind) = (rng.below(40), rng.below(6))
    (amount, tenure) = (rng.between(1, 2000), rng.between(0, 240))
    label: Text = if rng.chance(noise) {
      labels[rng.below(labels.size)]
    } else if state < 12 and amount > 1000 {
      "review"
    } else if kind < 3 and tenure < 48 {
      "deny"
    } else {
      "pay"
    }

    Example {
      record: Map.of_pairs([
        ("claim", :category("{id}")),
        ("branch", :category("b{rng.below(branches)}")),
        ("state", :category("s{state.zero_pad(2)}")),
        ("kind", :category("k{kind}")),
        ("amount", :number(F64(amount))),
        ("tenure", :number(F64(tenure))),
      ]),
      label,
    }
  })
}
