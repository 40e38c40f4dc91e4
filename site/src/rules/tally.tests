fn bodies_in(places: [Place]) -> List<Body> {
  places.map(place => Body { milligrams: 1, radius: 1.0, place })
}

test "only the pieces in the place that's asked for are counted" {
  kinds: List<Kind> = [:kernel, :kernel, :husk, :kernel, :stone, :coated, :grit]
  bodies = bodies_in([:tray, :air, :tray, :tray, :ground, :scoop, :ground])
  expect count_in(:tray, kinds, bodies) == Tally { kernels: 2, husks: 1 }
  expect count_in(:ground, kinds, bodies) == Tally { grit: 1, stones: 1 }
  expect count_in(:scoop, kinds, bodies) == Tally { coated: 1 }
}

test "purity is rounded down, so one husk in any heap keeps it under 100%" {
  expect Tally { kernels: 2, coated: 1 }.purity() == 666
  expect Tally { kernels: 99_999, husks: 1 }.purity() == 999
  expect Tally { kernels: 1 }.is_clean()
}

test "an empty tray has no purity, and isn't clean" {
  expect Tally {}.purity() is none
  expect not Tally {}.is_clean()
}

expect [0, 5, 666, 1000].map(percent) == ["0.0%", "0.5%", "66.6%", "100.0%"]
