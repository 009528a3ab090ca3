import ./fixtures { fizz, plan_with, pop, volt }

test "the final log has every break, and what each advertiser is owed" {
  var plan = plan_with([[fizz, volt, pop], [fizz], [], [volt]])
  plan.air(0)
  plan.set_length(3, 3)
  plan.air(3)
  expect text(plan) == """
    FINAL LOG
    A match of 3 games.

    Game 1, Opener (60s): aired
       0:00  Fizz (30s)
       0:30  Volt (15s)
       0:45  Pop (15s)

    Game 4, Fourth (60s): lost
          -  Fizz (30s)

    Game 5, Decider (60s): lost

    After, Trophy (60s): aired
       0:00  Volt (15s)

    Advertiser  Promised  Aired    Sold  Refund  Earned
    Fizz               2      1  $2,000  $1,400    $600
    Pop                1      1    $600      $0    $600
    Volt               1      2    $200      $0    $200
    Total                        $2,800  $1,400  $1,400

    """
}

test "a log isn't final while a break is open" {
  expect text(plan_with([[], [], [], []])).starts_with("PROVISIONAL LOG: 4 breaks are still open")
}

test "a provisional log counts only what has aired" {
  var plan = plan_with([[fizz], [], [], [fizz, volt]])
  plan.air(0)
  expect text(plan).ends_with("""
    Advertiser  Promised  Aired    Sold  Refund  Earned
    Fizz               2      1  $2,000  $1,400    $600
    Pop                1      0    $600    $600      $0
    Volt               1      0    $200    $200      $0
    Total                        $2,800  $2,200    $600

    """)
}
