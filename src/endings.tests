fn endings_of(chances: List<Chance>, fewest: Int, most: Int) -> Endings {
  Endings { chances, fewest, most }
}

test "chances have to add up to 100%" {
  expect Chances.of([2500, 3750, 3750]) == even_best_of_five.chances
  expect Chances.of([2500, 3750, 3749]) is none
  expect Chances.of([]) is none
}

test "a best-of-five lasts from three games to five" {
  expect even_best_of_five.possible().map(ending => ending.games) == [3, 4, 5]
  (fewest, most) = (each(2..=6), each(2..=6))
  expect (even_best_of_five.between(fewest, most) is not none) == (3 <= fewest <= most <= 5)
}

test "an ending that's ruled out gives its chance to the others, in proportion" {
  expect endings_of([5000, 1000, 4000], 3, 5).odds(games => games == 5).percent() == "40%"
  expect endings_of([5000, 1000, 4000], 4, 5).odds(games => games == 5).percent() == "80%"
  expect endings_of([5000, 1000, 4000], 5, 5).odds(games => games == 5).percent() == "100%"
  expect endings_of([5000, 1000, 4000], 4, 4).odds(games => games == 5).percent() == "0%"
}

test "an ending with little or no chance is still possible" {
  slight: Chance = each(0, 1)
  endings = endings_of([slight, 5000, 5000 - slight], 3, 5)
  expect endings.odds(games => games >= 4).percent() == ">99.9%"
  expect endings.odds(games => games == 3).percent() == "<0.1%"
}

test "after an upset, the endings that had no chance are equally likely" {
  expect endings_of([10_000, 0, 0], 4, 5).odds(games => games == 5).percent() == "50%"
}

test "an expected amount is weighted by chance, and rounded" {
  expect even_best_of_five.expected(games => games * 100) == 413
  expect even_best_of_five.expected(_ => Int.max_value()) == Int.max_value()
}

test "odds are written to the nearest tenth of a percent, and a half is rounded up" {
  total = each(1, 3, 7, 2000, 9999)
  for weight in 0..=total {
    shown = Odds.share(weight, total).percent()
    if 2000 * weight < total {
      expect shown == "<0.1%"
    } else if 2000 * weight >= 1999 * total {
      expect shown == ">99.9%"
    } else {
      (whole, tenth) = shown.strip_suffix("%")?.cut('.') else panic("{shown} has no % sign")
      tenths = "{whole}{tenth else "0"}".to_int() else panic("{shown} isn't a number")
      expect (2 * tenths - 1) * total <= 2000 * weight < (2 * tenths + 1) * total
    }
  }
}
