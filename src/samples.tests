// Short ways to write the values that tests need. Dates are in March 2027, whose 1st is a Monday.
import time
import ./calendar { Day, Period, Stay }
import ./hotels { Hotel, Plan }
import ./restrictions { Restriction, Rule }
import ./waivers { Waiver }

// A number outside 1 to 31 runs into the months on either side.
pub fn march(day: Int) -> Day {
  first = time.Date.of(2027, 3, 1) else panic("that's a date")
  first.day_number() + day - 1
}

pub fn stay(arrival: Int, departure: Int) -> Stay {
  Stay { arrival: march(arrival), departure: march(departure) }
}

pub fn during(first: Int, last: Int, rule: Rule) -> Restriction {
  Restriction { label: "sample", period: Period { first: march(first), last: march(last) }, rule }
}

pub fn labeled(label: Str, restriction: Restriction) -> Restriction {
  Restriction { ..restriction, label }
}

pub fn waiver(arrival: Int, departure: Int, labels: [Text]) -> Waiver {
  Waiver { stay: stay(arrival, departure), labels }
}

pub fn plan(restrictions: [Restriction], continues_on: [Size] = []) -> Plan {
  Plan { name: "sample", restrictions, continues_on }
}

// The hotel's longest stay is a week. By default it has one plan, with no restrictions.
pub fn hotel_with(restrictions: [Restriction], plans: [Plan] = [plan([])]) -> Hotel {
  Hotel { name: "sample", max_nights: 7, restrictions, plans }
}
