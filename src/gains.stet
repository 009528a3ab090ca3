// What a break gains and loses when a proposal replaces the spots that are booked in it.
import ./spots { Spot }
import ./terms { Breach }

// How many more spots each advertiser has. It's negative for one that has fewer.
pub fn by_advertiser(booked: [Spot], proposed: [Spot]) -> Map<Text, Int> {
  var gains = Map<Text, Int>()
  for spot in proposed { gains.increment(spot.advertiser) }
  for spot in booked { gains.get_or_insert(spot.advertiser, 0) -= 1 }
  gains
}

// The indexes of the proposed spots that are new, given why each would be off terms. An advertiser
// has as many as it gains. Its spots are all alike, so the new ones are taken to be those that
// interrupt the booked order, or else its last.
pub fn added_spots(booked: [Spot], proposed: [Spot], breaches: [Breach?]) -> List<Size> {
  require breaches.size == proposed.size

  var still_to_find = by_advertiser(booked, proposed), added = List<Size>()
  booked_order = without_losses(booked, copy still_to_find)
  counting_from = counting_from_each(proposed, breaches)
  for at, spot in proposed {
    edit wanted = still_to_find[spot.advertiser]

    // A proposal adds no spot that's off terms, so any such spot was booked.
    if wanted <= 0 or breaches[at] is not none { continue }

    interrupts_order = booked_order.get(at - added.size) != spot
    is_among_last = counting_from[at] == wanted
    if interrupts_order or is_among_last {
      added.push(at)
      wanted -= 1
    }
  }

  added
}

// The booked spots that stay, if an advertiser that loses some loses its earliest.
fn without_losses(booked: [Spot], take gains: Map<Text, Int>) -> List<Spot> {
  var staying = List<Spot>()
  for spot in booked {
    if gains[spot.advertiser] < 0 { gains[spot.advertiser] += 1 } else { staying.push(spot) }
  }

  staying
}

// For each spot, how many of its advertiser's spots count from there to the end of the break.
fn counting_from_each(lineup: [Spot], breaches: [Breach?]) -> List<Int> {
  var counts = List.filled(lineup.size, 0), so_far = Map<Text, Int>()
  for at, spot in reverse lineup {
    edit count = so_far.get_or_insert(spot.advertiser, 0)
    if breaches[at] is none { count += 1 }
    counts[at] = count
  }

  counts
}
