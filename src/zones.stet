// Where a subgroup's mean lies on its chart.
import big
import ./number { Number }

pub type Side = above | below

// `beyond(side, n)` is more than n sigma from the center line, and no more than n + 1 unless n
// is 3.
pub type Zone = on_center_line | beyond(Side, Sigmas)
pub type Sigmas = Int where 0 <= it <= 3

pub fn Zone.is_beyond(self, side: Side, sigmas: Sigmas) -> Bool {
  self is :beyond(own_side, own_sigmas) and own_side == side and own_sigmas >= sigmas
}

// A subgroup has `count` measurements, which add up to `total`.
pub data Subgroup { total: Number, count: Size, center_line: Number, sigma: Number }
  where count > 0 and sigma.units.sign() > 0

fn Subgroup.places(self) -> Size { max(@total.places, max(@center_line.places, @sigma.places)) }

// This is only for showing. It keeps an extra place for each digit of the count, which is enough
// that a mean beyond a boundary never appears to be on it.
pub fn Subgroup.rounded_mean(self) -> Number { @total.div(@count, @places() + "{@count}".size) }

pub fn Subgroup.zone(self) -> Zone {
  places = @places()
  zone_of_mean(
    @total.units_at(places),
    @count,
    @center_line.units_at(places),
    @sigma.units_at(places),
  )
}

// The mean is total / count. It's never worked out, since that would round it. Instead, both sides
// of each comparison are multiplied by the count.
fn zone_of_mean(total: big.Integer, count: Size, center: big.Integer, sigma: big.Integer) -> Zone {
  require count > 0 and sigma.sign() > 0

  // A mean is beyond a boundary only if it's strictly past it.
  claim every n: Sigmas {
    result.is_beyond(:above, n) == (total.value() > count * (center.value() + n * sigma.value()))
  }

  claim every n: Sigmas {
    result.is_beyond(:below, n) == (total.value() < count * (center.value() - n * sigma.value()))
  }

  offset = total.sub(center.mul_int(count))
  if offset.is_zero() { return :on_center_line }

  side: Side = if offset.negative { :below } else { :above }
  distance = offset.abs()
  width = sigma.mul_int(count)
  for sigmas in reverse 1..4 {
    if distance.compare(width.mul_int(sigmas)) > 0 { return :beyond(side, sigmas) }
  }

  :beyond(side, 0)
}
