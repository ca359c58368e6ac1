// Compares the simulation with a plain one, which works on a particle at a time.

type Particle { position: [Int; 3], velocity: [Int; 3], mass: Int }

fn particles_of(gas: Gas) -> List<Particle> {
  positions = gas.axes.map(axis => axis.position.to_list<Int>())
  velocities = gas.axes.map(axis => axis.velocity.to_list<Int>())
  masses = gas.mass.to_list<Int>()
  List.filled_by(masses.size, at => Particle {
    position: [positions[0][at], positions[1][at], positions[2][at]],
    velocity: [velocities[0][at], velocities[1][at], velocities[2][at]],
    mass: masses[at],
  })
}

fn plain_step(edit particles: [Particle]) -> Text {
  var bounces = 0, at_rest = 0, totals = [0, 0, 0]
  for edit particle in particles {
    for axis in 0..3 {
      moved = particle.position[axis] + particle.velocity[axis]
      if low_wall <= moved <= high_wall {
        particle.position[axis] = moved
      } else {
        particle.velocity[axis] = -particle.velocity[axis]
        bounces += 1
      }
    }

    squares = particle.velocity.sum(velocity => velocity * velocity)
    speed = squares.isqrt()
    totals[0] += speed
    if speed == 0 { at_rest += 1 } else { totals[1] += particle.position[0] / speed }
    totals[2] += squares * particle.mass
  }

  "{bounces} bounces, {at_rest} at rest, totals {totals}"
}

test "each step gives the plain simulation's answers" {
  (size, steps) = each((1, 200), (70, 200), (5000, 200), (300_000, 3))
  var gas = Gas.new(size)
  var particles = particles_of(gas)
  for _ in 0..steps { expect gas.step() == plain_step(edit particles) }
  expect particles_of(gas) == particles
}

test "the extra arrays give the plain totals" {
  extras = Extras.new(5000)
  (xs, ys) = (extras.left.to_list<Int>(), extras.right.to_list<Int>())
  var totals = [extras.addends.sum(addend => i128(addend.to_list<Int>().sum())), 0, 0, 0]
  for at, x in xs {
    totals[1] += i128(x) * ys[at]
    if ys[at] == 0 { continue }
    totals[2] += x / ys[at]
    totals[3] += x % ys[at]
  }

  expect extras.report() == "totals {totals}"
}
