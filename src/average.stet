// Averages places without keeping them, so that a long run takes no more memory than a short one.

must not panic

import ./ground { eastward, wrap_longitude }
import ./reports { Place, degree }

// The sums of this many places still fit in an Int.
pub const max_count = 50_000_000

// The sample standard deviation of some places, in each direction.
pub data Spread { north_mm: F64, east_mm: F64, up_mm: F64 }

pub type Average {
  pub readonly first: Place,
  pub readonly count: Int,
  latitude_sum: Int,
  altitude_sum: Int,

  // Longitudes are counted from the first one, or those on each side of 180° would average to 0°.
  eastward_sum: Int = 0,
  north: Scatter = Scatter {},
  east: Scatter = Scatter {},
  up: Scatter = Scatter {},
  pub readonly places: ProofOnly<List<Place>>,
}
  claim @count == @places.size and @first == @places[0]
  claim @latitude_sum == @places.sum(place => place.latitude_ndeg)
  claim @altitude_sum == @places.sum(place => place.altitude_mm)
  claim @eastward_sum == sum_eastward(@first, @places)
  claim 1 <= @count <= max_count
  claim -90 * degree * @count <= @latitude_sum <= 90 * degree * @count
  claim -180 * degree * @count <= @eastward_sum <= 180 * degree * @count
  claim -100_000_000 * @count <= @altitude_sum <= 100_000_000 * @count

spec fn sum_eastward(from: Place, places: [Place]) -> Int {
  places.sum(place => eastward(from.longitude_ndeg, place.longitude_ndeg))
}

// Whether no whole number is closer to `sum / count` than `mean` is.
spec fn is_nearest(mean: Int, sum: Int, count: Int) -> Bool {
  -count <= 2 * (mean * count - sum) <= count
}

pub spec fn is_mean_of(mean: Place, places: [Place]) -> Bool {
  places.size > 0
    and is_nearest(mean.latitude_ndeg, places.sum(place => place.latitude_ndeg), places.size)
    and is_nearest(mean.altitude_mm, places.sum(place => place.altitude_mm), places.size)
    and any turns in -1..=1 {
      shift = mean.longitude_ndeg + turns * 360 * degree - places[0].longitude_ndeg
      is_nearest(shift, sum_eastward(places[0], places), places.size)
    }
}

pub fn Average.new(first: Place) -> Average {
  claim result.places == [first]

  Average {
    first,
    count: 1,
    latitude_sum: first.latitude_ndeg,
    altitude_sum: first.altitude_mm,
    places: proof_only([first]),
  }
}

pub fn Average.add(edit self, place: Place) {
  require @count < max_count
  claim @places == old @places + [place]

  @places = proof_only(@places + [place])
  @count += 1
  @latitude_sum += place.latitude_ndeg
  @eastward_sum += eastward(@first.longitude_ndeg, place.longitude_ndeg)
  @altitude_sum += place.altitude_mm

  offset = ground.offset(@first, place)
  @north.add(offset.north_mm, @count)
  @east.add(offset.east_mm, @count)
  @up.add(offset.up_mm, @count)
}

// Returns the mean, to the nearest nanodegree and millimeter.
pub fn Average.mean(self) -> Place {
  claim is_mean_of(result, @places)

  Place {
    latitude_ndeg: rounded_mean(@latitude_sum, @count),
    longitude_ndeg: wrap_longitude(@first.longitude_ndeg + rounded_mean(@eastward_sum, @count)),
    altitude_mm: rounded_mean(@altitude_sum, @count),
  }
}

pub fn Average.spread(self) -> Spread {
  require @count >= 2

  Spread {
    north_mm: @north.deviation(@count),
    east_mm: @east.deviation(@count),
    up_mm: @up.deviation(@count),
  }
}

fn rounded_mean(sum: Int, count: Int) -> Int {
  require count >= 1
  claim is_nearest(result, sum, count)

  sum.mul_div(1, count, :half_even) else never
}

// Welford's running variance, which loses no digits to cancellation. It begins as that of one 0,
// the first place's offset from itself.
type Scatter { mean: F64 = 0.0, squared_deviations: F64 = 0.0 }

// `count` includes this value.
fn Scatter.add(edit self, value: F64, count: Int) {
  deviation = value - @mean
  @mean += deviation / F64(count)
  @squared_deviations += deviation * (value - @mean)
}

fn Scatter.deviation(self, count: Int) -> F64 { (@squared_deviations / (F64(count) - 1.0)).sqrt() }
