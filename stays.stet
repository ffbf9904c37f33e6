// Decides which stays a hotel will accept, offers the closest allowed dates, finds nights that
// nobody can book, and proposes waivers that would sell them. This is all that callers import. The
// code and its claims are in src/.
pub module

import json
import ./src/alternatives
import ./src/audit
import ./src/calendar
import ./src/candidates
import ./src/chains
import ./src/hotels
import ./src/rescues
import ./src/restrictions
import ./src/rules_file
import ./src/verdicts
import ./src/waivers

pub type Day = calendar.Day
pub type Weekday = calendar.Weekday
pub type Period = calendar.Period
pub type Stay = calendar.Stay

pub type Nights = restrictions.Nights
pub type Trigger = restrictions.Trigger
pub type Rule = restrictions.Rule
pub type Restriction = restrictions.Restriction
pub type Waiver = waivers.Waiver

pub type Join = chains.Join
pub type Listing = chains.Listing
pub type Scoped = chains.Scoped
pub type Grant = chains.Grant
pub type Chain = chains.Chain
pub type ChainError = chains.ChainError

pub type PlanIndex = hotels.PlanIndex
pub type Plan = hotels.Plan
pub type Plans = hotels.Plans
pub type Hotel = hotels.Hotel
pub type Leg = hotels.Leg
pub type Booking = hotels.Booking

pub type Reason = verdicts.Reason
pub type Verdict = verdicts.Verdict
pub type Limits = alternatives.Limits
pub type Proposal = candidates.Proposal
pub type Rescue = rescues.Rescue

// Reads the booking office's JSON file, which README.md describes.
pub fn parse(text: [u8]) -> Chain fails json.Error | ChainError {
  claim never panics
  claim terminates

  rules_file.parse(text)
}

// Writes waivers as a JSON list, in the form that the file takes.
pub fn waivers_json(grants: [Grant]) -> Text {
  claim never panics
  claim terminates

  rules_file.waivers_json(grants)
}

// Accepts the stay, or says why it's refused. The booking has as few changes of plan as there can
// be, and among those, the plans that are listed first for its earliest nights.
pub fn check(hotel: Hotel, stay: Stay) -> Verdict {
  claim never panics
  claim terminates
  claim result == verdicts.check(hotel, stay)

  verdicts.check(hotel, stay)
}

// Returns the labels that the hotel waives for the stay, once each and in the order written.
pub fn waived_labels(hotel: Hotel, stay: Stay) -> List<Text> {
  claim never panics
  claim terminates
  claim result == waivers.waived_labels(hotel.waivers, stay).keys()

  waivers.waived_labels(hotel.waivers, stay).keys()
}

// Returns a booking for each of the closest allowed stays, closest first.
pub fn closest(hotel: Hotel, wanted: Stay, limits: Limits) -> List<Booking> {
  claim never panics
  claim terminates
  claim result == alternatives.closest(hotel, wanted, limits)

  alternatives.closest(hotel, wanted, limits)
}

// Returns, in order, the open nights of `span` that no allowed stay includes.
pub fn unsellable_nights(hotel: Hotel, span: Stay) -> List<Day> {
  claim never panics
  claim terminates
  claim result == audit.unsellable_nights(hotel, span)

  audit.unsellable_nights(hotel, span)
}

// Returns the unsellable nights of `span`, and waivers that would sell them all, by arrival. None
// arrives before the span, and none can be left out. A stay that needs a label from `avoid` is
// passed over, unless every stay for a lost night needs one. Then it takes one that needs the
// fewest.
pub fn rescue(hotel: Hotel, span: Stay, avoid: [Text] = []) -> Rescue {
  claim never panics
  claim terminates
  claim result == rescues.rescue(hotel, span, avoid)

  rescues.rescue(hotel, span, avoid)
}
