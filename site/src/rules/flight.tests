const breeze = Air { wind: 260.0 }

fn thrown(milligrams: Int, radius: F64, speed: F64 = 500.0) -> Body {
  Body { milligrams, radius, place: :air, position: xy(300.0, 250.0), velocity: xy(0.0, speed) }
}

fn landed(take body: Body, air: Air = breeze) -> Body {
  while body.place == :air { fly(edit body, air) }
  body
}

fn drift(body: Body, air: Air = breeze) -> F64 { landed(body, air).position.x - body.position.x }

type Milligrams = Int where 1 <= it <= 3000
type Radius = Int where 1 <= it <= 4

test "of two pieces of one size, the lighter lands further downwind" (
  weight: Milligrams,
  radius: Radius,
) {
  expect drift(thrown(weight, F64(radius))) > drift(thrown(weight * 2, F64(radius)))
}

test "of two pieces of one weight, the larger lands further downwind" (
  weight: Milligrams,
  radius: Radius,
) {
  expect drift(thrown(weight, F64(radius))) > drift(thrown(weight, F64(radius) * 0.7))
}

test "a piece that's thrown harder drifts further" (weight: Milligrams, radius: Radius) {
  expect drift(thrown(weight, F64(radius), speed: 600.0))
    > drift(thrown(weight, F64(radius), speed: 200.0))
}

test "in still air, everything falls straight back" (weight: Milligrams, radius: Radius) {
  expect drift(thrown(weight, F64(radius)), air: Air {}) == 0.0
}

test "a piece rises as high as the textbook formula for drag says" {
  var body = thrown(each(2, 10, 40), 3.0)
  rate = 6.3 / F64(body.milligrams)
  expected = 500.0 / rate - 820.0 / (rate * rate) * (1.0 + rate * 500.0 / 820.0).ln()
  while body.velocity.y > 0.0 { fly(edit body, Air {}) }
  expect (body.position.y - 250.0 - expected).abs() < 2.0
}

test "no throw and no gale takes a piece off the floor" {
  body = Body { ..thrown(each(1, 2000), 4.0), velocity: xy(each(-5000.0, 5000.0), 900.0) }
  end = landed(body, air: Air { wind: 2000.0 })
  expect 0.0 < end.position.x < floor_width and end.position.y == 0.0
}

test "pieces that spin opposite ways land on opposite sides of the fan" {
  expect landed(Body { ..thrown(2, 3.0), spin: 9.0 }).depth > 20.0
  expect landed(Body { ..thrown(2, 3.0), spin: -9.0 }).depth < -20.0
}
