fn after_ticks(take arm: Arm, ticks: Int, linger: Linger = 1500) -> Arm {
  for _ in 0..ticks { arm.tick(linger) }
  arm
}

// A smooth bump, a tenth of a gap high, that starts to run both ways from weight 10.
fn bumped() -> Arm {
  var arm = Arm {}
  for i in 0..4 {
    arm.strains[7 + i] = gap / 40
    arm.strains[11 + i] = -gap / 40
  }

  arm
}

fn crest(arm: Arm) -> Int {
  outline = arm.outline()
  outline.find(outline.max() else 0) else panic("the largest is in the outline")
}

test "an arm at rest stays at rest" { expect after_ticks(Arm {}, 100) == Arm {} }

test "a ripple travels down the arm at 18 weights a second, which is slow enough to watch" {
  expect crest(bumped()) == 10
  expect 27 <= crest(after_ticks(bumped(), 100)) <= 28
}

test "a ripple travels three times as fast in an arm that's three times as stiff" {
  stiff = Arm { ..bumped(), stiffness: [3000; weight_count] }
  expect 26 <= crest(after_ticks(stiff, 33)) <= 28
}

test "a ripple lasts many seconds, and then the arm is exactly straight and still" {
  expect after_ticks(bumped(), 1000).motion() > bumped().motion() / 20
  expect after_ticks(bumped(), 9000) == Arm {}
}

test "a ripple lasts longer the more it lingers" {
  brief = after_ticks(bumped(), 1000, linger: 400).motion()
  expect after_ticks(bumped(), 1000, linger: 4000).motion() > brief * 50
}

test "stiffness wears off in 25 seconds" {
  stiff = Arm { stiffness: [springs.stiffest; weight_count] }
  expect after_ticks(stiff, 2499) != Arm {} and after_ticks(stiff, 2500) == Arm {}
}
