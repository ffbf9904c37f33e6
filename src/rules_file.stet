// Reads the booking office's JSON file, which README.md describes, and writes waivers for it.
import json { Json }
import time
import ./calendar { Period, Stay, Weekday, date_of }
import ./chains { Chain, Grant, Listing, Scoped }
import ./restrictions { Nights, Restriction, Rule, Trigger }
import ./waivers { Waiver }

data RulesFile {
  max_nights: Nights,
  hotels: List<Listing>,
  restrictions: List<Entry>,
  waivers: List<WaiverEntry> = [],
}

RulesFile is Json

table Kind     | is_limit: Bool {
  closed       | false
  no_arrival   | false
  no_departure | false
  min_nights   | true
  max_nights   | true
}

type Weekdays = List<Weekday> where it.size > 0, "can't be empty"

data Entry {
  label: Text,
  hotel: Text?,
  plan: Text?,
  from: time.Date,
  through: time.Date,
  weekdays: Weekdays = Weekday.all,
  rule: Kind,
  nights: Nights?,
  tested_on: Trigger?,
}
  where from <= through, "it ends before it begins",
    not rule.is_limit or (nights is not none and tested_on is not none),
    "this rule needs both nights and tested_on",
    rule.is_limit or (nights is none and tested_on is none),
    "this rule takes neither nights nor tested_on"

data WaiverEntry { hotel: Text, arrival: time.Date, departure: time.Date, labels: List<Text> }
  where arrival < departure, "the departure has to be after the arrival"

WaiverEntry is Json

// Refuses a field that it doesn't know, since a misspelled `hotel` would restrict the whole chain.
pub fn parse(text: [u8]) -> Chain {
  claim never panics
  claim terminates

  file = json.decode_strict<RulesFile>(text)
  restrictions = file.restrictions.map(entry => entry.to_scoped())
  Chain(file.max_nights, file.hotels, restrictions, file.waivers.map(entry => entry.to_grant()))
}

fn Entry.to_scoped(self) -> Scoped {
  period = Period { first: @from.day_number(), last: @through.day_number(), weekdays: @weekdays }
  restriction = Restriction { label: @label, period, rule: @to_rule() }
  Scoped { hotel: @hotel, plan: @plan, restriction }
}

fn Entry.to_rule(self) -> Rule {
  match (@rule, @nights, @tested_on) {
    (:closed, _, _) => :closed
    (:no_arrival, _, _) => :no_arrival
    (:no_departure, _, _) => :no_departure
    (:min_nights, some(nights), some(trigger)) => :min_nights(nights, trigger)
    (:max_nights, some(nights), some(trigger)) => :max_nights(nights, trigger)
    (:min_nights | :max_nights, _, _) => panic("an Entry with a limit has its nights and trigger")
  }
}

fn WaiverEntry.to_grant(self) -> Grant {
  stay = Stay.between(@arrival, @departure) else panic("a WaiverEntry leaves after it arrives")
  Grant { hotel: @hotel, waiver: Waiver { stay, labels: @labels } }
}

// Returns the list that the file would have as its `waivers`, on one line. A character that isn't
// safe to print is written as an escape, so that a name or a label still reads back as it was.
pub fn waivers_json(grants: [Grant]) -> Text {
  claim never panics
  claim terminates

  entries = grants.map(grant => WaiverEntry {
    hotel: grant.hotel,
    arrival: date_of(grant.waiver.stay.arrival),
    departure: date_of(grant.waiver.stay.departure),
    labels: grant.waiver.labels,
  })

  var text = ""
  for char in json.encode(entries).chars {
    if char.is_unsafe_to_print() {
      for unit in "{char}".to_utf16() { text += "\\u{unit.hex(4)}" }
    } else {
      text.push_char(char)
    }
  }

  text
}
