// The longest exposure that doesn't overload the detector.
//
// A star's image is a Gaussian. The fullest pixel is taken to have the peaks of both the neighbor
// and the target on it, since the form doesn't say how far apart they are.
import ./form { Airmass, Band, Cloud, Magnitude, Seeing, Sky }
import ./instrument { Filter }
import ./light

// No pixel gets more than 4 ln 2 / (π w²) of a Gaussian that's w pixels wide at half height. This
// is that for w = 1, rounded up to 0.8826, and scaled for a w that's in `light.width_units`.
const peak_share = 88_260_000

const charge_limit = instrument.pixel_limit * light.per_electron

spec fn starlight(filter: Filter, band: Band, airmass: Airmass, cloud: Cloud) -> Int {
  light.star_at_most(filter, band.target, airmass, cloud) + match band.neighbor {
    some(neighbor) => light.star_at_most(filter, neighbor, airmass, cloud)
    none => 0
  }
}

// Whether stars with this rate and width, on this background, take a pixel past the limit. That
// comes straight from the instrument's tables, so that a slip in `charge_limit` can't move it.
spec fn overloads(stars: Int, width: Int, background: Int, seconds: Int) -> Bool {
  limit = instrument.pixel_limit * light.per_electron
  seconds * (stars * peak_share + background * width * width) > limit * width * width
}

// Whether an exposure is safe in every state of the sky that the astronomer's ranges allow, and in
// any that's softer, lower or cloudier.
pub spec fn is_safe(filter: Filter, band: Band, sky: Sky, seconds: Int) -> Bool {
  every seeing: Seeing, airmass: Airmass, cloud: Cloud {
    if (seeing >= sky.seeing_from or seeing >= sky.seeing_to)
        and (airmass >= sky.airmass_from or airmass >= sky.airmass_to) {
      not overloads(
        starlight(filter, band, airmass, cloud),
        light.image_width(filter, seeing),
        light.sky_rate(filter, sky.moon) + light.dark_rate,
        seconds,
      )
    }
  }
}

// The fullest pixel. Both fields are multiplied by the square of the image's width, so that nothing
// has to be rounded.
data Pixel { charge_per_second: i128, capacity: i128 }

// In the sharpest seeing, at the lowest airmass and with no cloud.
fn fullest_pixel(filter: Filter, star: Magnitude, beside: Magnitude?, sky: Sky) -> Pixel {
  airmass = sky.lowest_airmass()
  var stars = light.star_at_most(filter, star, airmass, 0)
  if beside is some(neighbor) { stars += light.star_at_most(filter, neighbor, airmass, 0) }

  width = light.image_width(filter, sky.sharpest_seeing())
  area = i128(width * width)
  background = light.sky_rate(filter, sky.moon) + light.dark_rate
  Pixel {
    charge_per_second: i128(stars) * peak_share + area * background,
    capacity: area * charge_limit,
  }
}

// The charge in the fullest pixel, rounded up.
pub fn peak_electrons(filter: Filter, band: Band, sky: Sky, seconds: Size) -> Int {
  claim (result <= instrument.pixel_limit) == is_safe(filter, band, sky, seconds)

  proof only_the_sharpest_matters(filter, band, sky, seconds)
  pixel = fullest_pixel(filter, band.target, band.neighbor, sky)
  Int(
    (pixel.charge_per_second * seconds * instrument.pixel_limit + pixel.capacity - 1)
      / pixel.capacity
  )
}

// Returns 0 if even one second is too long. The shutter's own limit isn't applied here.
pub fn safe_seconds(filter: Filter, band: Band, sky: Sky) -> Size {
  claim every seconds: Size { is_safe(filter, band, sky, seconds) == (seconds <= result) }

  pixel = fullest_pixel(filter, band.target, band.neighbor, sky)
  longest = Size(pixel.capacity / pixel.charge_per_second)
  prove every seconds: Size { is_safe(filter, band, sky, seconds) == (seconds <= longest) } by {
    only_the_sharpest_matters(filter, band, sky, seconds)
  }

  longest
}

// Whether one second would be too long for this star, even with no other near it.
pub fn overloads_alone(filter: Filter, star: Magnitude, sky: Sky) -> Bool {
  pixel = fullest_pixel(filter, star, none, sky)
  pixel.charge_per_second > pixel.capacity
}

proof fn only_the_sharpest_matters(filter: Filter, band: Band, sky: Sky, seconds: Size) {
  spec lowest = min(sky.airmass_from, sky.airmass_to)
  spec brightest = starlight(filter, band, lowest, 0)
  spec narrowest = light.image_width(filter, min(sky.seeing_from, sky.seeing_to))
  spec background = light.sky_rate(filter, sky.moon) + light.dark_rate
  claim is_safe(filter, band, sky, seconds)
    == not overloads(brightest, narrowest, background, seconds)

  prove every airmass: Airmass, cloud: Cloud {
    if airmass >= lowest { starlight(filter, band, airmass, cloud) <= brightest }
  }

  prove every stars in 1..=brightest, width: Int {
    if width >= narrowest and overloads(stars, width, background, seconds) {
      overloads(brightest, narrowest, background, seconds)
    }
  } by {
    brighter_and_narrower_is_fuller(stars, width, brightest, narrowest, background, seconds)
  }
}

proof fn brighter_and_narrower_is_fuller(
  stars: Int,
  width: Int,
  brighter: Int,
  narrower: Int,
  background: Int,
  seconds: Size,
) {
  claim if 0 < stars <= brighter
      and 0 < narrower <= width
      and overloads(stars, width, background, seconds) {
    overloads(brighter, narrower, background, seconds)
  }

  // What the background leaves for the stars is spread over a smaller area.
  spec room = charge_limit - seconds * background
  prove if 0 < narrower <= width and room >= 0 {
    room * (narrower * narrower) <= room * (width * width)
  }
}
