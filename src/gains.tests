import ./fixtures { fizz, pop, volt }

fn added_on_terms(booked: List<Spot>, proposed: List<Spot>) -> List<Size> {
  added_spots(booked, proposed, List<Breach?>.filled(proposed.size, none))
}

test "an advertiser's gain is negative if it loses spots, and 0 if they only move" {
  expect by_advertiser([fizz, volt, fizz], [volt, pop])
    == Map.of_pairs([("Fizz", -2), ("Volt", 0), ("Pop", 1)])
}

test "the new spot is the one that interrupts the booked order" {
  expect added_on_terms([volt, pop], [pop, volt, pop]) == [0]
  expect added_on_terms([pop, volt], [pop, volt, pop]) == [2]

  // The order is that of the spots that stay.
  expect added_on_terms([fizz, pop, volt], [pop, volt, pop]) == [2]
}

test "a break that's only reordered has no new spot" {
  expect added_on_terms([volt, pop, fizz], [fizz, pop, volt]).is_empty()
}

test "if none of its spots that count interrupts the order, the new one is the last that counts" {
  expect added_spots([pop, volt], [pop, volt, pop], [none, none, :over_limit(1)]) == [0]
}
