// Small random chains, their rules files, and a plain way to gather a hotel for the model.
import random
import time
import ./calendar { Weekday }
import ./chains { Grant, Join, Listing, Scoped }
import ./hotels { Hotel, Plan }
import ./model
import ./restrictions { Restriction }

// What the booking office supplies. It's always valid.
pub data Supplied {
  max_nights: Int,
  listings: List<Listing>,
  restrictions: List<Scoped>,
  waivers: List<Grant> = [],
}

// One name begins with another, and a plan shares its name with a hotel.
const hotel_names: List<Text> = ["tulum", "tulum2", "oaxaca"]
const plan_names: List<Text> = ["promo", "promo2", "flex", "tulum"]

// Hotels share the names of their plans, but list them in different orders.
pub fn random_chain(edit rng: random.Rng) -> Supplied {
  var listings = List<Listing>(), scoped = scope(model.random_layer(edit rng, 1), none, none)
  for name in some_of(edit rng, hotel_names, 1 + rng.below(3)) {
    plans = some_of(edit rng, plan_names, if rng.below(6) == 0 { 1 } else { 2 + rng.below(2) })
    listings.push(Listing { name, plans, joins: random_joins(edit rng, plans) })
    scoped += scope(model.random_layer(edit rng, 2), name, none)
    for index, closures in model.patchwork(edit rng, plans.size) {
      scoped += scope(closures + model.random_layer(edit rng, 2), name, plans[index])
    }
  }

  for plan in plan_names {
    if listings.any(listing => listing.plans.has(plan)) {
      scoped += scope(model.random_layer(edit rng, 1), none, plan)
    }
  }

  scoped.retain(each => model.is_ever_in_force(each.restriction))
  rng.shuffle(edit scoped)
  for index in 0..scoped.size { scoped[index].restriction.label = "r{index}" }
  Supplied { max_nights: 3 + rng.below(3), listings, restrictions: scoped }
}

// A random chain with more restrictions, a few labels that they all share, and waivers.
fn waived_chain(edit rng: random.Rng) -> Supplied {
  var chain = random_chain(edit rng)
  chain.restrictions += scope(model.random_layer(edit rng, 4), none, none)
  chain.restrictions.retain(each => model.is_ever_in_force(each.restriction))
  rng.shuffle(edit chain.restrictions)
  for at in 0..chain.restrictions.size {
    chain.restrictions[at].restriction.label = "r{rng.below(6)}"
  }

  var grants = List<Grant>()
  for listing in chain.listings {
    hotel = hotel_of(chain, listing, [])
    labels = (hotel.restrictions + hotel.plans.flat_map(plan => plan.restrictions))
      .filter(each => each.rule != :closed)
      .map(each => each.label)
    if labels.size == 0 { continue }
    for waiver in model.random_waivers(edit rng, rng.below(30), labels, chain.max_nights) {
      grants.push(Grant { hotel: listing.name, waiver })
    }
  }

  rng.shuffle(edit grants)
  Supplied { ..chain, waivers: grants }
}

pub fn either_chain(edit rng: random.Rng, has_waivers: Bool) -> Supplied {
  if has_waivers { waived_chain(edit rng) } else { random_chain(edit rng) }
}

fn scope(layer: [Restriction], hotel: Text?, plan: Text?) -> List<Scoped> {
  layer.map(restriction => Scoped { hotel, plan, restriction })
}

fn some_of(edit rng: random.Rng, names: [Text], count: Size) -> List<Text> {
  var chosen = copy names
  rng.shuffle(edit chosen)
  chosen.truncate(count)
  chosen
}

// A join may be listed twice.
fn random_joins(edit rng: random.Rng, plans: [Text]) -> List<Join> {
  var joins = List<Join>()
  for from in plans {
    for to in plans {
      if from != to {
        joins += List.filled([0, 1, 1, 2][rng.below(4)], Join { from, to })
      }
    }
  }

  rng.shuffle(edit joins)
  joins
}

// A guest's choice of plans. It may be empty, out of order, or name a plan twice.
pub fn random_plans(edit rng: random.Rng, listing: Listing) -> List<Text> {
  plans = listing.plans
  match rng.below(3) {
    0 => []
    1 => some_of(edit rng, plans, 2)  // Leaving out one of three moves the plans that still join.
    else => List.filled_by(1 + rng.below(4), _ => plans[rng.below(plans.size)])
  }
}

// Labels that the command can be told to avoid. They may repeat, and be for any hotel.
pub fn random_avoid(edit rng: random.Rng, chain: Supplied) -> List<Text> {
  waivable = chain.restrictions.filter(each => each.restriction.rule != :closed)
  some_of(edit rng, waivable.map(each => each.restriction.label), 1 + rng.below(4))
}

pub fn hotel_of(chain: Supplied, listing: Listing, only_plans: [Text]) -> Hotel {
  var plans = List<Plan>(), restrictions = List<Restriction>()
  for name in listing.plans {
    if only_plans.size == 0 or only_plans.has(name) { plans.push(Plan { name, restrictions: [] }) }
  }

  for from in 0..plans.size {
    for to in 0..plans.size {
      join = Join { from: plans[from].name, to: plans[to].name }
      if listing.joins.has(join) { plans[from].continues_on.push(to) }
    }
  }

  for scoped in chain.restrictions {
    if scoped.hotel is not none and scoped.hotel != listing.name { continue }
    if scoped.plan is none { restrictions.push(scoped.restriction) }
    for edit plan in plans {
      if scoped.plan == plan.name { plan.restrictions.push(scoped.restriction) }
    }
  }

  var hotel = Hotel { name: listing.name, max_nights: chain.max_nights, restrictions, plans }
  for grant in chain.waivers {
    if grant.hotel == listing.name { hotel.waivers.push(grant.waiver) }
  }

  hotel
}

// Writes the file as README.md describes it, and leaves out each optional field that it can.
pub fn file_of(chain: Supplied) -> Text {
  var fields: List<Text> = [
    field("max_nights", "{chain.max_nights}"),
    field("hotels", array(chain.listings.map(listing => listing_json(listing)))),
    field("restrictions", array(chain.restrictions.map(scoped => restriction_json(scoped)))),
  ]
  if chain.waivers.size > 0 { fields.push(field("waivers", waivers_json(chain.waivers))) }
  object(fields)
}

pub fn waivers_json(grants: [Grant]) -> Text {
  array(grants.map(grant => object([
    text_field("hotel", grant.hotel),
    text_field("arrival", date(grant.waiver.stay.arrival)),
    text_field("departure", date(grant.waiver.stay.departure)),
    field("labels", array(grant.waiver.labels.map(label => quoted(label)))),
  ])))
}

fn listing_json(listing: Listing) -> Text {
  plans = listing.plans.map(plan => quoted(plan))
  joins =
    listing.joins.map(join => object([text_field("from", join.from), text_field("to", join.to)]))
  var fields: List<Text> = [text_field("name", listing.name), field("plans", array(plans))]
  if joins.size > 0 { fields.push(field("joins", array(joins))) }
  object(fields)
}

fn restriction_json(scoped: Scoped) -> Text {
  period = scoped.restriction.period
  var fields: List<Text> = [
    text_field("label", scoped.restriction.label),
    text_field("from", date(period.first)),
    text_field("through", date(period.last)),
  ]
  if scoped.hotel is some(hotel) { fields.push(text_field("hotel", hotel)) }
  if scoped.plan is some(plan) { fields.push(text_field("plan", plan)) }
  if period.weekdays.size < 7 {
    fields.push(field("weekdays", array(period.weekdays.map(day => quoted(weekday_name(day))))))
  }

  fields.push(text_field("rule", match scoped.restriction.rule {
    :closed => "closed"
    :no_arrival => "no_arrival"
    :no_departure => "no_departure"
    :min_nights(_, _) => "min_nights"
    :max_nights(_, _) => "max_nights"
  }))

  if scoped.restriction.rule is :min_nights(nights, trigger) | :max_nights(nights, trigger) {
    fields.push(field("nights", "{nights}"))
    fields.push(text_field("tested_on", if trigger == :arrival { "arrival" } else { "any_night" }))
  }

  object(fields)
}

pub fn date(day: Int) -> Text { "{time.Date.from_day_number(day)}" }

// The model numbers the weekdays from Monday, so this goes by number too.
pub fn weekday_name(weekday: Weekday) -> Text {
  ["mon", "tue", "wed", "thu", "fri", "sat", "sun"][Int(weekday)]
}

fn quoted(text: Str) -> Text { "\"{text}\"" }
fn field(name: Str, value: Str) -> Text { "{quoted(name)}: {value}" }
fn text_field(name: Str, value: Str) -> Text { field(name, quoted(value)) }
fn object(fields: [Text]) -> Text { "\{" + fields.join(", ") + "}" }
fn array(items: [Text]) -> Text { "[" + items.join(", ") + "]" }
