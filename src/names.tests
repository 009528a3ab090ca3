test "names clash whatever their capitals or invisible characters, but not their accents" {
  expect clash("Fizz", each("FIZZ", "Fi\u{200b}zz"))
  expect not clash("Café", "Cafe")
}

test "only the second rule's key ignores invisible characters" {
  expect spelling_key("Fizz") != spelling_key("Fi\u{200b}zz")
  expect visible_key("Fizz") == visible_key("Fi\u{200b}zz")
}

test "two names can match by the first rule's key and not the second's, and they still clash" {
  (one, other) = ("α\u{345}\u{34f}\u{301}", "αι\u{34f}\u{301}")
  expect spelling_key(one) == spelling_key(other) and visible_key(one) != visible_key(other)
  expect clash(one, other)
}
