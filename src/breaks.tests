import ./fixtures { fizz, pop, volt }

const minute = Break.new("Opener", :before, 60)

test "a break can be filled to the second, and no further" {
  full = minute.with_lineup([fizz, volt, pop])
  expect full.free_seconds(full.lineup) == 0 and full.free_seconds([fizz, fizz, volt]) == -15
  expect full.revised("Opener", 59, full.lineup) fails :too_long("Opener", 1)
  expect minute.with_lineup([fizz, fizz, volt]) fails :too_long("Opener", 15)
}

test "rivals need another spot between them" {
  expect minute.with_lineup([volt, fizz, pop]) fails :rivals_meet("Fizz", "Pop", "Opener")
}

test "an advertiser isn't its own rival, and one with no sector has none" {
  expect minute.with_lineup([fizz, fizz]).lineup.size == 2
  loners = [Spot { ..fizz, sector: "" }, Spot { ..pop, sector: "" }]
  expect minute.with_lineup(loners).lineup.size == 2
}

test "an aired break can't be given other spots" {
  var aired = minute.with_lineup([fizz])
  aired.status = :aired
  expect aired.with_lineup([]) fails :has_aired("Opener")
}

test "stages come in the order of the broadcast" {
  stages: List<Stage> = [:before, :game(1), :game(2), :after]
  (a, b) = (each(0..4), each(0..4))
  expect stages[a].precedes(stages[b]) == (a < b)
}
