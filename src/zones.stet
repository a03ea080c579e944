// Where a subgroup's mean lies on its chart.
import big
import ./number { Fraction, Number }

pub type Side = above | below

// `beyond(side, n)` is more than n sigma from the center line, and no more than n + 1 unless n
// is 3.
pub type Zone = on_center_line | beyond(Side, Sigmas)
pub type Sigmas = Int where 0 <= it <= 3

pub fn Zone.is_beyond(self, side: Side, sigmas: Sigmas) -> Bool {
  self is :beyond(own_side, own_sigmas) and own_side == side and own_sigmas >= sigmas
}

// A subgroup has `count` measurements, which add up to `total`.
pub data Subgroup { total: Number, count: Size, center_line: Number, sigma: Number }
  where count > 0 and sigma.units.sign() > 0

pub fn Subgroup.of(measurements: [Number], center_line: Number, sigma: Number) -> Subgroup {
  require measurements.size > 0 and sigma.units.sign() > 0

  // Every measurement counts once, with all of its digits.
  claim result.count == measurements.size
  claim every measurement in measurements { measurement.places <= result.total.places }
  claim every places: Size {
    if places >= result.total.places {
      result.total.scaled(places) == measurements.sum(measurement => measurement.scaled(places))
    }
  }

  claim result.center_line == center_line and result.sigma == sigma

  var total = measurements[0]
  for at in 1..measurements.size { total = total.add(measurements[at]) }

  Subgroup { total, count: measurements.size, center_line, sigma }
}

fn Subgroup.places(self) -> Size { max(@total.places, max(@center_line.places, @sigma.places)) }

pub fn Subgroup.exact_mean(self) -> Fraction { @total.div_exact(@count) }

// This is only for showing. It keeps an extra place for each digit of the count, which is enough
// that a mean beyond a boundary never appears to be on it.
pub fn Subgroup.rounded_mean(self) -> Number { @total.div(@count, @places() + "{@count}".size) }

// Whether the exact mean is strictly more than `sigmas` sigma from the center line, on this side.
pub spec fn Subgroup.is_past(self, side: Side, sigmas: Sigmas) -> Bool {
  @is_past_at(side, sigmas, @total.places + @center_line.places + @sigma.places)
}

spec fn Subgroup.is_past_at(self, side: Side, sigmas: Sigmas, places: Int) -> Bool {
  total = @total.scaled(places)
  center = @center_line.scaled(places)
  distance = sigmas * @sigma.scaled(places)
  match side {
    :above => total > @count * (center + distance)
    :below => total < @count * (center - distance)
  }
}

// Any scale on which the three numbers are whole gives the same answer.
proof fn scale_is_ignored(subgroup: Subgroup, side: Side, sigmas: Sigmas, places: Size) {
  require subgroup.total.places <= places, subgroup.center_line.places <= places
  require subgroup.sigma.places <= places
  require places <= subgroup.total.places + subgroup.center_line.places + subgroup.sigma.places
  claim subgroup.is_past_at(side, sigmas, places) == subgroup.is_past(side, sigmas)

  finer = subgroup.total.places + subgroup.center_line.places + subgroup.sigma.places
  number.rescale(subgroup.total, places, finer)
  number.rescale(subgroup.center_line, places, finer)
  number.rescale(subgroup.sigma, places, finer)
}

pub fn Subgroup.zone(self) -> Zone {
  // A mean that's exactly on a boundary is in the inner zone, however its numbers were written.
  claim every side: Side {
    every sigmas: Sigmas { result.is_beyond(side, sigmas) == @is_past(side, sigmas) }
  }

  places = @places()
  prove every side: Side {
    every sigmas: Sigmas { @is_past_at(side, sigmas, places) == @is_past(side, sigmas) }
  } by {
    scale_is_ignored(self, side, sigmas, places)
  }

  zone_of_mean(
    @total.units_at(places),
    @count,
    @center_line.units_at(places),
    @sigma.units_at(places),
  )
}

// The mean is total / count. It's never worked out, since that would round it. Instead, both sides
// of each comparison are multiplied by the count.
fn zone_of_mean(total: big.Integer, count: Size, center: big.Integer, sigma: big.Integer) -> Zone {
  require count > 0 and sigma.sign() > 0

  // A mean is beyond a boundary only if it's strictly past it.
  claim every n: Sigmas {
    result.is_beyond(:above, n) == (total.value() > count * (center.value() + n * sigma.value()))
  }

  claim every n: Sigmas {
    result.is_beyond(:below, n) == (total.value() < count * (center.value() - n * sigma.value()))
  }

  offset = total.sub(center.mul_int(count))
  if offset.is_zero() { return :on_center_line }

  side: Side = if offset.negative { :below } else { :above }
  distance = offset.abs()
  width = sigma.mul_int(count)
  for sigmas in reverse 1..4 {
    if distance.compare(width.mul_int(sigmas)) > 0 { return :beyond(side, sigmas) }
  }

  :beyond(side, 0)
}
