// Wind speeds, and what a turbine generates in them.
import json { Json }

pub type MetersPerSecond = Decimal(2)
pub type Wind = MetersPerSecond where 0 <= it <= 150

// An hour at some number of kilowatts is that many kilowatt-hours, so one type serves for both.
pub type Kwh = Decimal(3)
pub type Output = Kwh where 0 <= it <= 50_000

pub data Point { wind: Wind, kw: Output }
pub Point is Json

pub type PowerTable = List<Point>
  where 2 <= it.size <= 200 and every i in 1..it.size { it[i - 1].wind < it[i].wind },
    "must have 2 to 200 points, in order of rising wind"

// Output follows a straight line between two points, rounded down to a watt. Below the first point
// the turbine hasn't cut in, and above the last it has cut out.
pub spec fn is_output(points: [Point], wind: Wind, kw: Kwh) -> Bool {
  if wind < points[0].wind or wind > points[points.size - 1].wind { return kw == 0 }
  any i in 1..points.size {
    points[i - 1].wind <= wind <= points[i].wind and is_on_line(points[i - 1], points[i], wind, kw)
  }
}

spec fn is_on_line(low: Point, high: Point, wind: Wind, kw: Kwh) -> Bool {
  width = high.wind.units - low.wind.units
  rise = (high.kw.units - low.kw.units) * (wind.units - low.wind.units)
  (kw.units - low.kw.units) * width <= rise < (kw.units + 1 - low.kw.units) * width
}

pub spec fn is_highest(points: [Point], kw: Kwh) -> Bool {
  (every point in points { point.kw <= kw }) and (any point in points { point.kw == kw })
}

pub fn output(points: PowerTable, wind: Wind) -> Output {
  claim is_output(points, wind, result)
  claim every point in points {
    if point.wind == wind { result == point.kw }
  }

  claim any point in points { result <= point.kw }

  next = points.find_where(point => point.wind >= wind) else return 0
  high = points[next]
  if high.wind == wind { return high.kw }
  if next == 0 { return 0 }

  low = points[next - 1]
  (along, width) = (wind.units - low.wind.units, high.wind.units - low.wind.units)
  Kwh.units((low.kw.units * (width - along) + high.kw.units * along) / width)
}

pub fn highest_output(points: PowerTable) -> Output {
  claim is_highest(points, result)

  var highest: Output = 0
  for at, point in points {
    invariant if at == 0 { highest == 0 } else { is_highest(points[..at], highest) }

    highest = max(highest, point.kw)
  }

  highest
}
