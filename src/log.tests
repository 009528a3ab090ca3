import ./terms { Terms }
import ./fixtures { fizz, plan_with, pop, volt }

test "the final log has every break, and what each advertiser is owed" {
  var plan = plan_with([[fizz, volt, pop], [fizz], [], [volt]])
  plan.air(0)
  plan.set_length(3, 3)
  plan.air(3)
  expect text(plan) == """
    FINAL LOG
    A match of 3 games.

    Game 1, Opener (60s): aired
       0:00  Fizz (30s)
       0:30  Volt (15s)
       0:45  Pop (15s)

    Game 4, Fourth (60s): lost
          -  Fizz (30s)

    Game 5, Decider (60s): lost

    After, Trophy (60s): aired
       0:00  Volt (15s)

    Advertiser  Promised  Aired  Off terms    Sold  Refund  Earned
    Fizz               2      1          0  $2,000  $1,400    $600
    Pop                1      1          0    $600      $0    $600
    Volt               1      2          0    $200      $0    $200
    Total                                   $2,800  $1,400  $1,400

    """
}

test "a log isn't final while a break is open" {
  expect text(plan_with([[], [], [], []])).starts_with("PROVISIONAL LOG: 4 breaks are still open")
}

test "a provisional log counts only what has aired" {
  var plan = plan_with([[fizz], [], [], [fizz, volt]])
  plan.air(0)
  expect text(plan).ends_with("""
    Advertiser  Promised  Aired  Off terms    Sold  Refund  Earned
    Fizz               2      1          0  $2,000  $1,400    $600
    Pop                1      0          0    $600    $600      $0
    Volt               1      0          0    $200    $200      $0
    Total                                   $2,800  $2,200    $600

    """)
}

test "an aired spot that's off terms has its reason, and is refunded" {
  var plan = plan_with([[fizz, volt, pop], [], [volt, pop], [volt, volt, fizz]])
  plan.air(0)
  plan.set_length(3, 3)
  plan.air(3)
  plan.set_terms(0, Terms { from: :game(2), until: :game(5) })
  plan.set_terms(1, Terms { position: :first })
  plan.set_terms(2, Terms { per_break: 1 })
  expect text(plan).ends_with("""
    Game 1, Opener (60s): aired
       0:00  Fizz (30s)  off terms: too early for From 2
       0:30  Volt (15s)
       0:45  Pop (15s)  off terms: not first in the break

    Game 4, Fourth (60s): lost

    Game 5, Decider (60s): lost
          -  Volt (15s)
          -  Pop (15s)

    After, Trophy (60s): aired
       0:00  Volt (15s)
       0:15  Volt (15s)  off terms: over the limit of 1 per break
       0:30  Fizz (30s)  off terms: too late for Until 5

    Advertiser  Promised  Aired  Off terms    Sold  Refund  Earned
    Fizz               2      0          2  $2,000  $2,400   -$400
    Pop                1      0          1    $600    $600      $0
    Volt               1      2          1    $200      $0    $200
    Total                                   $2,800  $3,000   -$200

    """)
}
