// A list can be counted on records that it wasn't learned from.
import rulelist { Options, learn, read_csv }
import ./reports { summary }
import ./samples { reviewing_over }

test "a label that the list never gives is a mistake, even if only its case differs" {
  list = learn(reviewing_over(700), Options { seed: each(0..10) })
  expect summary(list) == ["if amount > 700 then review (300, 0)", "otherwise pay (700, 0)"]

  others = read_csv("amount,y\n900,refer\n,pay\n700,Pay\n", "y", ["amount"])
  expect summary(list.recount(others))
    == ["if amount > 700 then review (1, 1)", "otherwise pay (2, 1)"]
}
