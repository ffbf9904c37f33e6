// Days, stays, and the dates on which a restriction is in force.
import time

// Dates are counted in days, since nearly all that's done with them is to add and subtract.
pub type Day = time.DayNumber

pub const first_day: Day = -719_528  // 0000-01-01
pub const last_day: Day = 2_932_896  // 9999-12-31

pub fn date_of(day: Day) -> time.Date { time.Date.from_day_number(day) }

pub type Weekday = mon | tue | wed | thu | fri | sat | sun

// The number that `time.Date.weekday` has for it.
spec fn standard_number(weekday: Weekday) -> Int {
  match weekday {
    :mon => 1
    :tue => 2
    :wed => 3
    :thu => 4
    :fri => 5
    :sat => 6
    :sun => 7
  }
}

pub fn weekday_of(day: Day) -> Weekday {
  claim standard_number(result) == date_of(day).weekday()

  Weekday.all[(day + 3).floor_mod(7)]  // Day 0 is a Thursday.
}

// A night is named by the day on which it begins, so a stay's nights are arrival..departure.
pub data Stay { arrival: Day, departure: Day } where arrival < departure

// Returns none unless the departure is after the arrival.
pub fn Stay.between(arrival: time.Date, departure: time.Date) -> Stay? {
  claim (result is none) == (departure <= arrival)
  claim if result is some(stay) {
    date_of(stay.arrival) == arrival and date_of(stay.departure) == departure
  }

  first = arrival.day_number()
  end = departure.day_number()
  if first < end { Stay { arrival: first, departure: end } } else { none }
}

pub fn Stay.nights(self) -> Int { @departure - @arrival }

pub fn Stay.has_night(self, night: Int) -> Bool { @arrival <= night < @departure }

// The days from `first` to `last`, including both, that fall on one of the weekdays.
pub data Period { first: Day, last: Day, weekdays: List<Weekday> = Weekday.all }

// Other claims call this, so its own is put in terms of the standard calendar.
pub fn Period.has(self, day: Day) -> Bool {
  spec date = time.Date.from_day_number(day)

  claim result
    == (not (day < @first or day > @last)
      and any weekday in @weekdays { standard_number(weekday) == date.weekday() })

  @first <= day <= @last and @weekdays.has(weekday_of(day))
}

pub fn Period.has_night_of(self, stay: Stay) -> Bool {
  claim result == any night in stay.arrival..stay.departure { @has(night) }

  for night in max(@first, stay.arrival)..min(@last + 1, stay.departure) {
    if @has(night) { return true }
  }

  false
}

// Any seven days have every weekday, so this looks at no more than that unless there are none.
pub fn Period.has_a_day(self) -> Bool {
  claim result == any day in @first..@last + 1 { @has(day) }

  for day in @first..@last + 1 {
    if @has(day) { return true }
  }

  false
}
