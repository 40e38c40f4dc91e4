fn body_at(x: F64, y: F64, rising: F64 = -100.0) -> Body {
  Body { milligrams: 40, radius: 3.0, position: home + xy(x, y), velocity: xy(0.0, rising) }
}

test "the tray goes where it's led without overshooting, and ends level" {
  var tray = Tray {}
  goal = home + xy(200.0, 90.0)
  for _ in 0..480 {
    tray.move_toward(goal)
    expect tray.position.x < goal.x + 0.01 and tray.position.y < goal.y + 0.01
  }

  expect (tray.position - goal).length() < 0.01 and tray.tilt.abs() < 0.001
}

test "it catches only what comes down through its mouth" {
  tray = Tray {}
  expect tray.catches(body_at(200.0, rim.y + 5.0))
  expect not tray.catches(body_at(200.0, rim.y + 5.0, rising: 100.0))
  expect not tray.catches(body_at(rim.x + 1.0, rim.y + 5.0))
  expect not tray.catches(body_at(0.0, -5.0))
}

test "a piece that's knocked deep into the floor isn't lost, but pushed back up" {
  sunk = body_at(20.0, -30.0)
  expect not Tray {}.has_lost(sunk)
  expect Tray {}.touch(sunk) == Touch { inward: xy(0.0, 1.0), overlap: 33.0 }
  expect Tray {}.touch(body_at(20.0, 30.0)) is none
}

test "the weave is flat in the middle, and rises to the rim" {
  expect weave_height(each(-95.0, 0.0, 95.0)) == 0.0
  expect (weave_height(each(-rim.x, rim.x, 500.0)) - rim.y).abs() < 0.001
}

test "a piece is lost over either rim, or out of the top" {
  expect Tray {}.has_lost(body_at(each(-1.0, 1.0) * (rim.x + 1.0), rim.y + 4.0))
  expect Tray {}.has_lost(body_at(0.0, rim.y + headroom + 1.0))
}

test "shaking frees grit that's lodged on the heap's packed core, but not from the top of the heap" {
  (height, is_freed) = each((3.0, true), (22.0, true), (40.0, false))
  lying =
    List.filled_by(1000, i => Body { ..body_at(0.0, height), radius: 1.6, angle: F64(i) / 1000.0 })
  expect lying.any(grit => Tray { velocity: xy(100.0, 0.0) }.lets_through(grit)) == is_freed
  expect not lying.any(grit => Tray {}.lets_through(grit))
}
