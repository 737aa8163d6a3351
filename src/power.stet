// Wind speeds, and what a turbine generates in them.
import json { Json }

pub type MetersPerSecond = Decimal(2)
pub type Wind = MetersPerSecond where 0 <= it <= 150

// An hour at some number of kilowatts is that many kilowatt-hours, so one type serves for both.
pub type Kwh = Decimal(3)
pub type Output = Kwh where 0 <= it <= 50_000

pub data Point { wind: Wind, kw: Output }
pub Point is Json

pub type PowerTable = List<Point>
  where 2 <= it.size <= 200 and every i in 1..it.size { it[i - 1].wind < it[i].wind },
    "must have 2 to 200 points, in order of rising wind"
