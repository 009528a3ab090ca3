const stages: List<Stage> = [:before, :game(1), :game(2), :game(9), :after]

test "From and Until take in both ends, and what's between them" {
  (from, until, at) = (each(0..5), each(0..5), each(0..5))
  expect is_in_order(stages[from], stages[until]) == (from <= until)
  if from > until { return }

  terms = Terms { from: stages[from], until: stages[until] }
  expect (terms.breach(stages[at], 0, 1, 0) is none) == (from <= at <= until)
  expect (Terms { from: stages[from] }.breach(stages[at], 0, 1, 0) is none) == (from <= at)
  expect (Terms { until: stages[until] }.breach(stages[at], 0, 1, 0) is none) == (at <= until)
}

test "a spot that's alone is both first and last" {
  expect Terms { position: each(Position.all) }.breach(:before, 0, 1, 0) is none
}

test "the reason is the first that applies" {
  terms = Terms { from: :game(1), until: :game(5), position: :first, per_break: 1 }
  expect terms.breach(:before, 1, 2, 1) == :too_early(:game(1))
  expect terms.breach(:after, 1, 2, 1) == :too_late(:game(5))
  expect terms.breach(:game(5), 1, 2, 1) == :out_of_position(:first)
  expect Terms { ..terms, position: none }.breach(:game(5), 1, 2, 1) == :over_limit(1)
}
