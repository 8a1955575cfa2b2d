import ./airspace { Point }
import ./route { Fix, Route }

// Each fix is (second, east, north, level).
pub fn route_of(fixes: [(Int, Int, Int, Int)]) -> Route {
  Route {
    fixes: fixes.map(((time, east, north, level)) => Fix {
      time,
      point: Point { east, north, level },
    }),
  }
}
