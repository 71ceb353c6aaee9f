const lopsided = PartType {
  name: "Lopsided",
  prefix: "X",
  body: Body { width: 40, height: 100, offset_x: 10, offset_y: 30, far: 50 },
}

test "a body that hangs down swings to the left, up and to the right" {
  expect lopsided.body_at(0, 0, 0).outline == geometry.rectangle(10, 30, 40, 100)
  expect lopsided.body_at(0, 0, 1).outline == geometry.rectangle(-30, 10, 100, 40)
  expect lopsided.body_at(0, 0, 2).outline == geometry.rectangle(-10, -30, 40, 100)
  expect lopsided.body_at(5, 7, 3).outline == geometry.rectangle(35, -3, 100, 40)
}

test "a shaft joins a hole to a body that stands away from it" {
  body = Body { width: 80, height: 80, is_round: true, near: 30, far: 50 }
  pot = PartType { ..lopsided, hole: 60, body }
  expect pot.body_at(1, 2, 0) == Solid { outline: geometry.circle(1, 2, 80), near: 30, far: 50 }
  expect pot.shaft_at(1, 2) == Solid { outline: geometry.circle(1, 2, 60), near: 0, far: 30 }
  expect PartType { ..lopsided, body }.shaft_at(1, 2) is none
  expect PartType { ..lopsided, hole: 60 }.shaft_at(1, 2) is none
}
