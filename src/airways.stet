// The made-up airways, and how busy each one is as an exercise goes on.
import random
import ./airspace { Airport, Point }
import ./exercise_time { Minute, Second }
import ./route { Fix, Route }

// The same number always gives the same traffic.
pub type Exercise = u32

// An airway's level is the highest that's flown there, so this leaves it to the flight.
const cruise = 450

fn at(east: Int, north: Int, level: Int = cruise) -> Point { Point { east, north, level } }

const westport = Airport.westport.point
const norham = Airport.norham.point
const sutton = Airport.sutton.point

// Each rush favors one of these.
type Source = overflights | westport | norham | sutton

// Each is flown in both directions.
pub table Airway | source: Source | points: [Point] {
  northern       | :overflights   | [at(-30, 130), at(50, 140), at(130, 105), at(200, 140), at(270, 130)]
  southern       | :overflights   | [at(-30, 20), at(60, 45), at(140, 20), at(200, 60), at(270, 50)]
  diagonal       | :overflights   | [at(-20, 170), at(70, 120), at(150, 100), at(200, 40), at(260, -10)]
  meridian       | :overflights   | [at(130, -30), at(150, 50), at(205, 100), at(210, 190)]
  ocean          | :westport      | [westport, at(60, 100, 120), at(30, 140, 280), at(-30, 170)]
  continental    | :westport      | [westport, at(65, 45, 130), at(95, 65, 270), at(170, 95), at(270, 90)]
  coastal        | :westport      | [westport, at(75, 95, 170), at(140, 135, 190), norham]
  polar          | :norham        | [norham, at(210, 100, 120), at(225, 145, 270), at(200, 200)]
  island         | :norham        | [norham, at(150, 140, 120), at(110, 110, 280), at(50, 40), at(20, -30)]
  shuttle        | :norham        | [norham, at(215, 100, 150), at(210, 55, 150), sutton]
  sunshine       | :sutton        | [sutton, at(135, 55, 120), at(115, 15, 270), at(130, -40)]
  frontier       | :sutton        | [sutton, at(190, 65, 120), at(225, 30, 270), at(280, 20)]
  atlantic       | :sutton        | [sutton, at(140, 15, 120), at(105, 45, 270), at(50, 100), at(-30, 100)]
}

pub fn Airway.flown_at(self, level: Int) -> List<Point> {
  @points.map(point => Point { ..point, level: min(point.level, level) })
}

pub fn timed_route(start: Second, points: [Point]) -> Route {
  var fixes = List<Fix>(), time = start
  for i, point in points {
    if i > 0 { time += flying_time(points[i - 1], point) }
    fixes.push(Fix { time, point })
  }

  Route { fixes }
}

// Flights are faster the higher they are.
fn flying_time(from: Point, to: Point) -> Int {
  miles = ((to.east - from.east).pow(2) + (to.north - from.north).pow(2)).isqrt()
  knots = 220 + (from.level + to.level) / 3
  miles * 3600 / knots
}

const quiet_flights_per_hour = 1.6

// Every two hours, a rush builds for half an hour and then dies away for half an hour.
const rush_interval = 120
const rush_build_up = 30

// How many flights an hour start along this airway, around that minute.
pub fn Airway.flights_per_hour(self, exercise: Exercise, minute: Minute) -> F64 {
  // The feed's own streams count up from 0, so these count down.
  var rush = random.stream(exercise, -1 - minute.floor_div(rush_interval))
  favored = Source.all[rush.below(Source.all.size)]
  (favored_peak, general_peak) = (rush.between(9, 20), rush.between(1, 5))
  peak = if @source == favored { favored_peak } else { general_peak }
  height = max(rush_build_up - (minute.floor_mod(rush_interval) - rush_build_up).abs(), 0)
  quiet_flights_per_hour + F64(peak * height) / F64(rush_build_up)
}
