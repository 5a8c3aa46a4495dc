fn at(latitude: F64, longitude: F64) -> Point {
  Point.of_degrees(latitude, longitude) else panic("that's on the globe")
}

fn kilometers(a: Point, b: Point) -> Int { (a.squared_distance(b).isqrt() + 500) / 1000 }

test "a degree of longitude is short in the north" {
  expect kilometers(at(69.0, 23.0), at(70.0, 23.0)) == 111
  expect kilometers(at(69.0, 23.0), at(69.0, 24.0)) == 40
  expect kilometers(at(69.0, 179.5), at(69.0, -179.5)) == 40
}

test "degrees read back as they were given" {
  (latitude, longitude) = at(69.0123, -23.4567).degrees()
  expect latitude.to_fixed(4) == "69.0123" and longitude.to_fixed(4) == "-23.4567"
}

test "any numbers are a place or are refused" (latitude: F64, longitude: F64) {
  is_on_globe = -90.0 <= latitude <= 90.0 and -180.0 <= longitude <= 180.0
  expect (Point.of_degrees(latitude, longitude) is not none) == is_on_globe
}

test "a map has east to the right and north at the top" {
  plane = Plane.at(center([at(68.9, 23.0), at(69.1, 23.0)]))
  (east, north) = plane.project(at(69.1, 22.9))
  expect (east / 1000.0).round() == -4.0 and (north / 1000.0).round() == 11.0
}

test "two places are near up to exactly the chosen distance, and nothing is near a silent collar" {
  (here, there) = (Point { x: 10, y: 20, z: 30 }, Point { x: 210, y: -280, z: 630 })
  expect are_near(here, there, 700) and not are_near(there, here, 699)
  expect not are_near(here, none, 700) and not are_near(none, none, 700)
}
