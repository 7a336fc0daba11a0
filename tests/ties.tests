// Ties are settled by names, and not by the order that the input happens to have.
import random
import rulelist { Example, learn, read_csv }
import ./reports { wordings }
import ./samples { loans }

test "of two fields that say the same, the one that sorts first is tested" {
  text = each("u,v,y\n", "v,u,y\n") + "a,a,p\n".repeat(20) + "b,b,q\n".repeat(30)
  expect wordings(learn(read_csv(text, "y", []))) == ["if u is a then p", "otherwise q"]
}

test "of two labels whose rules are as good, the one that sorts first gets the rule" {
  text = "x,y\n" + each("a,p\nb,q\n", "b,q\na,p\n").repeat(20)
  expect wordings(learn(read_csv(text, "y", []))) == ["if x is a then p", "otherwise q"]
}

test "the order of each record's entries has no effect" (seed: Int) {
  var examples = loans(200, 0.05, 1), rng = random.new(seed)
  for edit example in examples { example.record["rating"] = example.record["score"] }

  shuffled = examples.map(example => {
    var entries = example.record.map((field, value) => (field, value))
    rng.shuffle(edit entries)
    Example { ..example, record: Map.of_pairs(entries) }
  })

  expect learn(shuffled) == learn(examples)
}
