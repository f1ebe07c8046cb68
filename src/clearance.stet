// How far away the neighbor has to be for a plan's S/N to hold, since its light isn't counted as
// noise.
import ./form { Form }
import ./instrument { Filter, Tenths }
import ./light

// The clear distance in arcseconds, rounded up. From there on, the neighbor's light in the
// measuring circle is at most a tenth of the error that the goal allows. It's none if there's no
// neighbor, or one too faint to matter even on top of the target.
pub fn distance(form: Form, filter: Filter) -> Tenths? {
  band = form.band(filter)
  neighbor = try band.neighbor

  // How many times too much light the neighbor has. Dividing keeps whole powers of ten exact.
  target_over_neighbor = F64(10).pow(F64((neighbor - band.target).units) / 250.0)
  excess = F64(10 * band.goal) / target_over_neighbor
  if excess <= 1.0 { return none }

  // The circle's radius is one width, and 2^(-4x²) of a Gaussian lies more than x widths out.
  widths = 1.0 + (excess.log2() / 4.0).sqrt()

  // This starts from whole numbers, so that a distance of exactly 2.2 isn't rounded up to 2.3.
  width = light.image_width(filter, form.sky.softest_seeing())
  units_per_tenth = light.width_units * instrument.pixels_per_arcsecond / 10
  tenths = (F64(width) * widths / F64(units_per_tenth)).ceil()
  Tenths.units(tenths.to_int() else panic("a form's ranges bound the distance"))
}
