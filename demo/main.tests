test "a velocity takes five planes, and reaches both ends of its range" {
  var rng = random.new(1)
  velocity = random_velocity(edit rng)
  expect velocity.plane_count() == 5 and velocity.tightened().range == velocity.range
}
