import ./airspace { Block, Point, Sector }
import ./forecast { Forecast }
import ./route { Fix, Route }
import ./traffic { Hold }
import ./watch { Watch }

// Each fix is (second, east, north, level).
pub fn route_of(fixes: [(Int, Int, Int, Int)]) -> Route {
  Route {
    fixes: fixes.map(((time, east, north, level)) => Fix {
      time,
      point: Point { east, north, level },
    }),
  }
}

// So many flights stay in a sector from minute `from` up to minute `to`.
pub data Load { sector: Sector, flights: Flights, from: LoadMinute, to: LoadMinute }
pub type Flights = Int where 0 <= it <= 20
pub type LoadMinute = Int where 0 <= it <= 60

pub fn load(sector: Sector, flights: Flights, from: LoadMinute, to: LoadMinute) -> Load {
  Load { sector, flights, from, to }
}

// A forecast that starts at minute 0.
pub fn forecast_of(loads: [Load], minutes: Size = 60) -> Forecast {
  counts = List.filled_by(minutes, minute => Block.all.map(block => count_of(loads, block, minute)))
  Forecast.new(0, counts)
}

fn count_of(loads: [Load], block: Block, minute: Int) -> Size {
  loads
    .filter(each => block.has(each.sector) and each.from <= minute < each.to)
    .sum(each => each.flights)
}

// The watch with these holds, each a callsign and its minutes, which have to be allowed.
pub fn holding(watch: Watch, holds: [(Text, Int)]) -> Watch {
  watch.with_holds(Map.of(holds, ((callsign, hold)) => (callsign, Hold(hold))))
    else panic("the holds are allowed")
}
