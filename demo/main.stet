// A gas of a million particles. Each has a 5-bit velocity along each axis, and an 11-bit distance
// to go. This works out their speeds and arrival times without leaving bit planes.

import random

import bitplanes { Planes }

const particle_count = 1_000_000

fn constant(value: Int) -> Planes { Planes.filled(particle_count, value) }

fn uniform(edit rng: random.Rng, low: i16, high: i16) -> Planes {
  Planes.pack(List.filled_by(particle_count, _ => i16(low + rng.below(high - low + 1))))
}

// Five small kicks add up to a bell curve.
fn random_velocity(edit rng: random.Rng) -> Planes {
  Planes.sum(List.filled_by(5, _ => uniform(edit rng, -3, 3)))
}

fn describe(name: Str, array: Planes) {
  Console.print("{name.pad_end(9)} {array.range} in {array.plane_count()} planes")
}

fn main() {
  var rng = random.new(2027)
  velocities = List.filled_by(3, _ => random_velocity(edit rng))
  distance = uniform(edit rng, 0, 2047)

  // A sum of squares is never negative, so every root exists.
  energy = Planes.sum(velocities.map(velocity => velocity.squared()))
  speed = energy.square_root().complete()

  describe("velocity", velocities[0])
  describe("distance", distance)
  describe("energy", energy)
  describe("speed", speed)
  Console.print("\nThe total energy is {energy.total()}.")

  // A particle that's at rest divides by zero.
  time = distance.divided_by(speed)
  is_early = time.or_else(100).less_than(constant(100))
  Console.print("{time.undefined.count()} particles never arrive.")
  Console.print("{is_early.count()} arrive in under 100 ticks.\n\nspeed")

  for value in 0..=17 {
    count = speed.equal_to(constant(value)).count()
    Console.print("{"{value}".pad_start(5)} {"#".repeat(count.ceil_div(2500))} {count}")
  }
}
