import ./samples { place }

fn average_of(places: [Place]) -> Average {
  var average = Average.new(places[0])
  for at in places[1..] { average.add(at) }
  average
}

test "the mean is rounded to the nearest unit" {
  average = average_of([place(0, 0, -10), place(1, -1, -10), place(1, -1, -11)])
  expect average.count == 3 and average.mean() == place(1, -1, -10)
}

test "places on both sides of the 180th meridian average to a place between them" {
  (west_side, east_side) = (place(0, 180 * degree - 10), place(0, -180 * degree + 30))
  average = average_of(each([west_side, east_side], [east_side, west_side]))
  expect average.mean() == place(0, -180 * degree + 10)
  expect average.spread().east_mm.is_near(3.149, 0.001)
}

test "places that are all the same have no spread" (at: Place) {
  average = average_of([at, at, at])
  expect average.mean() == at
  expect average.spread() == Spread { north_mm: 0.0, east_mm: 0.0, up_mm: 0.0 }
}

fn plain_deviation(values: [F64]) -> F64 {
  mean = values.sum() / F64(values.size)
  (values.sum(value => (value - mean).powi(2)) / F64(values.size - 1)).sqrt()
}

test "the spread is the sample standard deviation" (shifts: List<(i8, i8, i8)>) {
  places = ([(3, 1, 4), (1, 5, 9)] + shifts).map(((north, east, up)) => place(north, east, up))
  spread = average_of(places).spread()

  // At the equator, a nanodegree is this many millimeters.
  north = places.map(at => F64(at.latitude_ndeg) * 0.11057428)
  east = places.map(at => F64(at.longitude_ndeg) * 0.11131949)
  expect spread.north_mm.is_near(plain_deviation(north), 1e-5)
  expect spread.east_mm.is_near(plain_deviation(east), 1e-5)
  expect spread.up_mm.is_near(plain_deviation(places.map(at => F64(at.altitude_mm))), 1e-9)
}
