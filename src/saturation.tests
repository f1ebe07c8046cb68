import math { pi }

const beside_bright_star = Band { target: 25, neighbor: 14.4 }
const overhead = Sky { seeing_from: 1, seeing_to: 2, airmass_from: 1, airmass_to: 2 }

// The neighbor gives 10^4.8 = 63,096 e-/s, and 0.8826 / 25 of that is 2,228. The sky adds 5.
expect safe_seconds(:r, beside_bright_star, overhead) == 40
expect peak_electrons(:r, beside_bright_star, overhead, 40) == 89_318

test "the sharper seeing and the lower airmass count, whichever is entered first" {
  swapped = Sky { seeing_from: 2, seeing_to: 1, airmass_from: 2, airmass_to: 1 }
  expect safe_seconds(:r, beside_bright_star, swapped) == 40
}

test "cloud earns no longer exposure, since it may clear" {
  expect safe_seconds(:r, beside_bright_star, Sky { ..overhead, cloud: 3 }) == 40
}

test "the target counts too, alone or on top of its neighbor" {
  expect safe_seconds(:r, Band { target: 14.4, neighbor: none }, overhead) == 40
  expect safe_seconds(:r, Band { target: 14.4, neighbor: 14.4 }, overhead) == 20
}

test "the sky alone sets a limit" {
  // A bright g sky gives 48.09 e-/s in each pixel.
  sky = Sky { ..overhead, moon: :bright }
  expect safe_seconds(:g, Band { target: 30, neighbor: none }, sky) == 1871
}

test "the brightest stars allow no exposure at all" {
  sky = Sky { ..overhead, seeing_from: 0.3 }
  expect safe_seconds(each(Filter.all), Band { target: 8, neighbor: 0 }, sky) == 0
}

test "the peak's share is a Gaussian's, rounded up" {
  exact = 4.0 * F64(2).ln() / pi * F64(light.width_units * light.width_units)
  expect exact <= F64(peak_share) <= exact * 1.0001
}
