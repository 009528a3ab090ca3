// How long the match may be: `g` gives the score, `o` ends it, and `c` gives the chances.
import random
import system { FakeDisk }
import /src/fixtures { drawn_chances, drawn_plan, fizz, plan_with, volt }
import /src/plans { Plan }
import /src/sample
import /test/keystrokes { clear, down, escape }
import ./desk { Desk, after_three_games, endings_on, line_with }

with Fs, Disk, FileInfo, FileControl = FakeDisk.new()

// The score

test "g rules out a sweep, and o takes the later breaks" {
  var desk = Desk(plan_with([[], [volt], [fizz], []]))
  screen = desk.give_score("1-1")
  expect line_with(screen, " cars ").contains("safe") and not screen.contains("3 games")
  expect line_with(screen, "Decider").contains("50%")
  expect line_with(desk.press("o\r"), "Decider").contains("lost")
}

test "g offers no score of its own, so Enter alone is refused and makes no promise safe" {
  var desk = Desk(sample.plan())
  for breaks_to_air in [4, 1] {
    _ = desk.press("ay".repeat(breaks_to_air))
    expect desk.give_score("").contains("Score must be")
    _ = desk.press(escape)
  }

  for name in ["Fizz", "Roamer"] { expect desk.promise(name).contains("at risk") }
}

test "at 2–1 four and five games are left, and at 2–2 only five" {
  var desk = Desk(sample.plan())
  _ = desk.press("ay".repeat(4))
  _ = desk.give_score("1-1")
  _ = desk.press("ay")
  screen = desk.give_score("2-1")
  expect line_with(screen, "4 games") == "4 games 50% $634,000 │ 5 games 50% $745,000"
  expect screen.contains("Expected earnings $689,500   Refund risk 50%")
  for name in ["Fizz", "Roamer"] { expect line_with(screen, " {name}  ").contains("at risk") }

  _ = desk.press("ayay")
  decided = desk.give_score("2 – 2")
  expect line_with(decided, "5 games") == "5 games 100% $745,000"
  expect decided.contains("Refund risk 0%")
}

test "g refuses what isn't a score, and points to o if a side has won" {
  var desk = Desk(sample.plan())
  typed = each("", "4", "2-x", "-1-2", "3-1")
  screen = desk.give_score(typed)
  expect screen.contains(if typed == "3-1" { "press o" } else { "Score must be" })
  expect desk.state.mode is :filling_in(_) and desk.state.plan() == sample.plan()
}

test "a score rules out only the endings that can't follow it, in any best-of" {
  var desk = Desk(sample.plan())
  expect endings_on(desk.give_score("2-0")).map(ending => ending.0) == [3, 4, 5]
  expect desk.state.mode is :browsing and desk.earnings() == "$623,875"

  _ = desk.give_chances(7, "25 25 25 25")
  expect line_with(desk.give_score("3-2"), "6 games")
    == "6 games 50% $745,000 │ 7 games 50% $745,000"
}

// The length of each way in which the match can be played out from that score.
fn lengths_from(wins: Int, home: Int, away: Int) -> List<Int> {
  if home == wins or away == wins { return [home + away] }
  lengths_from(wins, home + 1, away) + lengths_from(wins, home, away + 1)
}

test "whatever was said before, g leaves exactly the endings that can follow the score" {
  (wins, seed) = (each(1..=5), each(0..12))
  var desk = Desk(Plan.new(), (120, 24)), rng = random.new(seed), home = 0, away = 0
  _ = desk.give_chances(2 * wins - 1, "100{" 0".repeat(wins - 1)}")
  while home < wins and away < wins {
    match rng.below(4) {
      0 => _ = desk.end_match(rng.between(wins, 2 * wins - 1))
      1 => _ = desk.give_score("{rng.below(wins)}-{rng.below(wins)}")
      else => {}
    }

    screen = desk.give_score("{home}-{away}")
    expect desk.state.mode is :browsing
    expect endings_on(screen).map(ending => ending.0)
      == Set.of(lengths_from(wins, home, away)).keys().sorted()
    if rng.chance(0.5) { home += 1 } else { away += 1 }
  }

  before = copy desk.state.plan()
  expect desk.give_score("{home}-{away}").contains("press o") and desk.state.plan() == before
}

// Ending the match, and correcting what was said

test "o refuses a length that the match can't have, and its form stays open" {
  var desk = Desk(sample.plan())
  _ = desk.press("o")
  for games in [2, 6] {
    expect desk.press("{clear}{games}\r").contains("The match lasts from 3 to 5 games.")
    expect desk.state.mode is :filling_in(_)
  }
}

test "ending the match points out a break that was never marked" {
  var desk = Desk(plan_with([[], [], [], []]))
  expect desk.press("o\r").contains("Opener is still open.")
}

test "correcting the ending brings back the breaks that it lost, even after a restart" {
  var desk = after_three_games()
  _ = desk.end_match(3)
  expect desk.press("a").contains("There will be no game 4.")
  expect desk.lost_breaks() == ["Comeback", "Timeout 4", "Decider"]

  desk.restart()
  screen = desk.end_match(4)
  expect screen.contains("Expected earnings $634,000")
  expect screen.contains("2 breaks are back. Comeback is still open.")
  expect desk.lost_breaks() == ["Decider"]
}

test "a score brings breaks back after a wrong ending, unless it's too late for an aired one" {
  var desk = after_three_games()
  _ = desk.end_match(3)
  expect line_with(desk.give_score("1-2"), " back") == "3 breaks are back."
  expect desk.earnings() == "$689,500"

  _ = desk.press("ay")
  expect desk.give_score("2-0").contains("It's too late for that: Comeback has aired.")
}

test "a break that was marked lost stays lost when the match goes on, and one u takes it all back" {
  var desk = after_three_games()
  _ = desk.press(down + "l")
  _ = desk.end_match(3)
  expect desk.give_score("2-1").contains("Expected earnings $627,500")
  expect desk.lost_breaks() == ["Timeout 4"]
  expect desk.press("u").contains("Expected earnings $427,000")
  expect desk.lost_breaks() == ["Comeback", "Timeout 4", "Decider"]
}

test "correcting the best-of brings back the breaks that it lost" {
  var desk = Desk(sample.plan(), (100, 30))
  _ = desk.give_chances(3, "50 50")
  screen = desk.give_chances(5, "25 37.5 37.5")
  expect screen.contains("Expected earnings $623,875") and screen.contains("3 breaks are back.")
  expect desk.state.plan() == sample.plan()
}

test "a break ahead of an aired one isn't brought back, but can still be marked aired" {
  var desk = after_three_games()
  _ = desk.end_match(3)
  desk.go_to(8)
  _ = desk.press("ay")
  screen = desk.end_match(4)
  expect screen.contains("Expected earnings $427,000") and not screen.contains(" back.")
  expect desk.lost_breaks() == ["Comeback", "Timeout 4", "Decider"]
  desk.go_to(5)
  expect desk.press("ay").contains("Expected earnings $572,000")
}

// Drawn runs of all three keys, among airings and losses

test "the endings on the screen are those that the keys have left possible" {
  seed = each(0..40)
  start = drawn_plan(seed)
  var desk = Desk(start, (160, 30)), rng = random.new(seed)
  wins = start.endings.chances.size
  var possible = List
    .filled_by(2 * wins, games => games)
    .filter(games => start.endings.fewest <= games <= start.endings.most)
  for at, lane in start.breaks {
    if desk.state.plan().breaks[at].status is not :open { continue }
    desk.go_to(at)
    if rng.chance(0.5) {
      _ = desk.press("l")
    } else {
      _ = desk.press("ay")
      if lane.stage is :game(number) { possible.retain(games => games >= number) }
    }

    expect endings_on(desk.press("")).map(ending => ending.0) == possible

    chosen = possible[rng.below(possible.size)]
    percents =
      drawn_chances(wins, edit rng).map(chance => "{chance / 100}.{(chance % 100).zero_pad(2)}")
    match rng.below(6) {
      0 if possible.has(2 * wins - 1) => {
        _ = desk.give_score("{wins - 1}-{chosen - wins}")
        possible.retain(games => games >= chosen)
      }
      1 => {
        _ = desk.end_match(chosen)
        possible = [chosen]
      }
      else => _ = desk.press("c\r{clear}{percents.join(" ")}\r")
    }

    expect desk.state.mode is :browsing
    expect endings_on(desk.press("")).map(ending => ending.0) == possible
  }
}

// What the scheduler has said of each break with `a` and `l`.
type Mark = unmarked | aired | lost

test "whatever is corrected, a break is open exactly when it's unmarked and can still come" {
  set_time_limit(120s)
  var desk = Desk(sample.plan(), (100, 30)), rng = random.new(each(0..60))
  var marks = List.filled(9, Mark.unmarked), earlier_marks = List<List<Mark>>()
  for _ in 0..30 {
    before = copy desk.state.plan()
    (at, games, wins) = (rng.below(9), rng.between(2, 6), rng.between(2, 4))
    first_open = before.breaks.find_where(lane => lane.status is :open) else at
    key = "aalloogcur".char_list()[rng.below(10)]
    desk.go_to(if key == 'a' and rng.chance(0.6) { first_open } else { at })
    selected = copy desk.state.lane_index
    if key == 'r' { desk.restart() }
    screen = match key {
      'a' => desk.press("ay")
      'o' => desk.end_match(games)
      'g' => desk.give_score("{games - before.endings.shortest()}-{before.endings.shortest() - 1}")
      'c' => desk.give_chances(2 * wins - 1, "100{" 0".repeat(wins - 1)}")
      else => desk.press("{key}")
    }

    _ = desk.press(escape)
    plan = copy desk.state.plan()
    if plan == before { continue }
    if key != 'u' { earlier_marks.push(marks) }
    match key {
      'a' => marks[selected] = :aired
      'l' => marks[selected] = if marks[selected] is :lost { :unmarked } else { :lost }
      'u' => marks = earlier_marks.pop() else panic("something was undone")
      else => {}
    }

    var back = 0
    for index, lane in plan.breaks {
      can_come = lane.stage.games_needed() <= plan.endings.most and not marks[index..].has(:aired)
      expect (lane.status is :open) == (marks[index] is :unmarked and can_come)
      expect (lane.status is :aired) == (marks[index] is :aired)
      if lane.status is :open and before.breaks[index].status is not :open { back += 1 }
    }

    if key is 'o' | 'g' | 'c' and back > 0 {
      expect screen.contains(
        if back == 1 { " 1 break is back." } else { " {back} breaks are back." }
      )
    } else {
      expect not screen.contains(" back.")
    }
  }
}
