const forward = Count { turns: 60, seconds: 40 }
const backward = Count { turns: 20, seconds: 50, is_backward: true }

test "a count is converted by the meter's calibration" {
  expect price_aa.speed_of(forward) == 1.013    // 0.672 × 1.5 + 0.0054
  expect pygmy.speed_of(forward) == 0.449       // 0.2927 × 1.5 + 0.0095
  expect price_aa.speed_of(backward) == -0.274  // 0.672 × 0.4 + 0.0054
}

test "a meter that didn't turn measures still water, which isn't a missing speed" {
  expect price_aa.mean_speed(:one_point(Count { turns: 0, seconds: 60 })) == 0
  expect price_aa.mean_speed(:unmeasured) is none
}

test "two points are averaged, each with its own direction" {
  expect price_aa.mean_speed(:two_point(forward, backward)) == 0.370  // (1.013 - 0.274) / 2
}

test "one of two points isn't enough" {
  expect price_aa.mean_speed(:two_point(forward, none)) is none
  expect price_aa.mean_speed(:two_point(none, forward)) is none
}
