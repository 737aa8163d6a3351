// Wind speeds, and what a turbine generates in them.
import json { Json }

pub type MetersPerSecond = Decimal(2)
pub type Wind = MetersPerSecond where 0 <= it <= 150

// An hour at some number of kilowatts is that many kilowatt-hours, so one type serves for both.
pub type Kwh = Decimal(3)
pub type Output = Kwh where 0 <= it <= 50_000

pub data Point { wind: Wind, kw: Output }
pub Point is Json

pub type PowerTable = List<Point>
  where 2 <= it.size <= 200 and every i in 1..it.size { it[i - 1].wind < it[i].wind },
    "must have 2 to 200 points, in order of rising wind"

// Output follows a straight line between two points, rounded down to a watt. Below the first point
// the turbine hasn't cut in, and above the last it has cut out.
pub fn output(points: PowerTable, wind: Wind) -> Output {
  next = points.find_where(point => point.wind >= wind) else return 0
  high = points[next]
  if high.wind == wind { return high.kw }
  if next == 0 { return 0 }

  low = points[next - 1]
  (along, width) = (wind.units - low.wind.units, high.wind.units - low.wind.units)
  Kwh.units((low.kw.units * (width - along) + high.kw.units * along) / width)
}

pub fn highest_output(points: PowerTable) -> Output {
  var highest: Output = 0
  for point in points { highest = max(highest, point.kw) }

  highest
}
