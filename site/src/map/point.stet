// A position on the map, or a step across it. y points down, toward the sea.
pub data Point { x: F64 = 0.0, y: F64 = 0.0 }
pub Point is vector

pub fn Point.length(self) -> F64 { @x.hypot(@y) }

pub fn Point.toward(self, other: Point, share: F64) -> Point { self + (other - self) * share }

// A step of length 1, at a right angle to this one.
pub fn Point.across(self) -> Point { Point { x: -@y, y: @x } / @length() }

pub fn Point.coordinates(self) -> Text { "{@x.to_fixed(1)} {@y.to_fixed(1)}" }

// An SVG path through the points.
pub fn path(points: [Point]) -> Text { "M {points.map(point => point.coordinates()).join(" L ")}" }
