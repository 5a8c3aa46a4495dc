// Places on the Earth. They're kept as meters from its center, so that distances need no map
// projection, and nothing special happens near a pole or the date line.

const earth_radius = 6_371_000

pub type Axis = i32 where -earth_radius <= it <= earth_radius
pub data Point { x: Axis, y: Axis, z: Axis }

fn axis(share: F64) -> Axis {
  meters = (share * F64(earth_radius)).round().to_int(-earth_radius, earth_radius)
  Axis(meters else panic("a sine or a cosine is from -1 to 1"))
}

// Returns none for degrees that aren't on the globe.
pub fn Point.of_degrees(latitude: F64, longitude: F64) -> Point? {
  if not (latitude.abs() <= 90.0 and longitude.abs() <= 180.0) { return none }
  (north, east) = (latitude.to_radians(), longitude.to_radians())
  Point {
    x: axis(north.cos() * east.cos()),
    y: axis(north.cos() * east.sin()),
    z: axis(north.sin()),
  }
}

// Returns the latitude and the longitude.
pub fn Point.degrees(self) -> (F64, F64) {
  (x, y, z) = (F64(@x), F64(@y), F64(@z))
  (z.atan2(x.hypot(y)).to_degrees(), y.atan2(x).to_degrees())
}

pub fn Point.squared_distance(self, other: Point) -> Int {
  (x, y, z) = (Int(@x) - other.x, Int(@y) - other.y, Int(@z) - other.z)
  x * x + y * y + z * z
}

pub fn are_near(a: Point?, b: Point?, meters: Int) -> Bool {
  a is some(here) and b is some(there) and here.squared_distance(there) <= meters * meters
}

// Returns this point after it has moved by a share of the way from `from` to `to`.
pub fn Point.moved(self, from: Point, to: Point, share: F64 = 1.0) -> Point {
  Point {
    x: moved_along(@x, Int(to.x) - from.x, share),
    y: moved_along(@y, Int(to.y) - from.y, share),
    z: moved_along(@z, Int(to.z) - from.z, share),
  }
}

// A straight move can leave the globe, so it stops at the end of the axis.
fn moved_along(start: Axis, meters: Int, share: F64) -> Axis {
  Axis((F64(start) + F64(meters) * share).round().to_int_clamped(-earth_radius, earth_radius))
}

pub fn center(points: [Point]) -> Point {
  require not points.is_empty()

  Point {
    x: Axis(points.sum(point => Int(point.x)) / points.size),
    y: Axis(points.sum(point => Int(point.y)) / points.size),
    z: Axis(points.sum(point => Int(point.z)) / points.size),
  }
}

// The place is one of the points, and none of them is nearer to any of the others.
pub spec fn is_nearest(place: Point, points: [Point], others: [Point]) -> Bool {
  points.has(place) and any beside in others {
    every point in points {
      every other in others {
        place.squared_distance(beside) <= point.squared_distance(other)
      }
    }
  }
}

pub fn nearest(points: [Point], others: [Point]) -> Point {
  require not points.is_empty(), not others.is_empty()
  claim is_nearest(result, points, others)

  var place = points[0], beside = others[0]
  for at, point in points {
    for done, other in others {
      invariant points.has(place) and others.has(beside)
      invariant every earlier in points[..at] {
        every each in others {
          place.squared_distance(beside) <= earlier.squared_distance(each)
        }
      }

      invariant every each in others[..done] {
        place.squared_distance(beside) <= point.squared_distance(each)
      }

      if point.squared_distance(other) < place.squared_distance(beside) {
        (place, beside) = (point, other)
      }
    }
  }

  place
}

// A flat map that touches the globe at one place, with north at the top.
pub type Plane { east: [F64; 3], north: [F64; 3] }

pub fn Plane.at(point: Point) -> Plane {
  (latitude, longitude) = point.degrees()
  (up, around) = (latitude.to_radians(), longitude.to_radians())
  Plane {
    east: [-around.sin(), around.cos(), 0.0],
    north: [-up.sin() * around.cos(), -up.sin() * around.sin(), up.cos()],
  }
}

fn Point.along(self, direction: [F64; 3]) -> F64 {
  F64(@x) * direction[0] + F64(@y) * direction[1] + F64(@z) * direction[2]
}

// Returns how many meters east and north of the map's middle a point is.
pub fn Plane.project(self, point: Point) -> (F64, F64) { (point.along(@east), point.along(@north)) }
