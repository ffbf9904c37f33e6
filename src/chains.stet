// A chain's hotels and restrictions as the booking office gives them, and how they're layered.
import ./calendar { Period }
import ./hotels { Hotel, Plan, PlanIndex, Plans }
import ./restrictions { Nights, Restriction }
import ./waivers { Waiver }

// Permits a guest to move from one plan to another, but not back.
pub data Join { from: Text, to: Text }

pub data Listing { name: Text, plans: List<Text>, joins: List<Join> = [] }

// With no hotel, a restriction holds in all of them. With no plan, it's about the whole stay.
pub data Scoped { hotel: Text?, plan: Text?, restriction: Restriction }

// A waiver that the chain grants in one hotel.
pub data Grant { hotel: Text, waiver: Waiver }

pub type Chain {
  pub readonly max_nights: Nights,
  pub readonly listings: List<Listing>,
  pub readonly restrictions: List<Scoped>,
  pub readonly waivers: List<Grant>,
}
  claim are_sound(@listings)
  claim every scoped in @restrictions { is_well_formed(scoped.restriction.period) }

pub data ChainError { message: Text }

spec fn are_distinct(names: [Text]) -> Bool {
  every j in 0..names.size {
    every i in 0..j { names[i] != names[j] }
  }
}

spec fn are_sound(listings: [Listing]) -> Bool {
  are_distinct(listings.map(listing => listing.name))
    and every listing in listings { is_sound(listing) }
}

spec fn is_sound(listing: Listing) -> Bool {
  listing.plans.size > 0 and are_distinct(listing.plans) and every join in listing.joins {
    listing.plans.has(join.from) and listing.plans.has(join.to) and join.from != join.to
  }
}

// Some hotel has both the name and the plan that the restriction gives, if it gives either.
spec fn is_matched(listings: [Listing], scoped: Scoped) -> Bool {
  (scoped.hotel is none and scoped.plan is none) or any listing in listings {
    (if scoped.hotel is some(name) { listing.name == name })
      and if scoped.plan is some(plan) { listing.plans.has(plan) }
  }
}

spec fn is_well_formed(period: Period) -> Bool {
  period.first <= period.last
    and period.weekdays.size > 0
    and any day in period.first..period.last + 1 { period.has(day) }
}

pub spec fn is_grantable(
  grant: Grant,
  max_nights: Int,
  listings: [Listing],
  restrictions: [Scoped],
) -> Bool {
  waiver = grant.waiver
  waiver.stay.departure - waiver.stay.arrival <= max_nights
    and waiver.labels.size > 0
    and any listing in listings {
      listing.name == grant.hotel
        and every label in waiver.labels { is_waivable(label, listing, restrictions) }
    }
}

// The label is on a restriction for the hotel or one of its plans, other than a closure.
pub spec fn is_waivable(label: Text, listing: Listing, restrictions: [Scoped]) -> Bool {
  any scoped in restrictions {
    scoped.restriction.label == label
      and scoped.restriction.rule != :closed
      and (if scoped.hotel is some(name) { name == listing.name })
      and if scoped.plan is some(plan) { listing.plans.has(plan) }
  }
}

pub spec fn are_acceptable(
  max_nights: Int,
  listings: [Listing],
  restrictions: [Scoped],
  grants: [Grant],
) -> Bool {
  are_sound(listings)
    and every scoped in restrictions {
      is_matched(listings, scoped) and is_well_formed(scoped.restriction.period)
    }
    and every grant in grants { is_grantable(grant, max_nights, listings, restrictions) }
}

// Refuses a name that matches nothing, dates in the wrong order, and weekdays that none of the
// dates is on, since each would quietly lift a restriction. It also refuses a waiver that's too
// long or has no labels, or a label that could lift nothing in its hotel.
pub fn Chain.new(
  max_nights: Nights,
  take listings: List<Listing>,
  take restrictions: List<Scoped>,
  take waivers: List<Grant> = [],
) -> Chain fails ChainError {
  claim never panics
  claim terminates
  claim succeeds == are_acceptable(max_nights, listings, restrictions, waivers)
  claim if succeeds {
    result.max_nights == max_nights
      and result.listings == listings
      and result.restrictions == restrictions
      and result.waivers == waivers
  }

  if first_repeat(listings.map(listing => listing.name)) is some(name) {
    fail ChainError { message: "two hotels are named {name}" }
  }

  for listing in listings { listing.validate() }
  for index, scoped in restrictions {
    validate_restriction(listings, scoped) catch e {
      fail ChainError { message: "restrictions[{index}]: {e.message}" }
    }
  }

  validate_waivers(waivers, max_nights, listings, restrictions)
  Chain { max_nights, listings, restrictions, waivers }
}

fn first_repeat(names: [Text]) -> Text? {
  claim (result is none) == are_distinct(names)

  var seen = Set<Text>()
  for at, name in names {
    invariant every other: Text { seen.has(other) == names[..at].has(other) }

    if not seen.add(name) { return name }
  }

  none
}

fn Listing.validate(self) {
  claim succeeds == is_sound(self)

  if @plans.is_empty() { fail ChainError { message: "hotel {@name} has no plans" } }
  if first_repeat(@plans) is some(plan) {
    fail ChainError { message: "hotel {@name} has two plans named {plan}" }
  }

  for join in @joins {
    @require_plan(join.from)
    @require_plan(join.to)
    if join.from == join.to {
      fail ChainError { message: "hotel {@name} joins plan {join.from} to itself" }
    }
  }
}

fn Listing.require_plan(self, plan: Text) {
  claim succeeds == @plans.has(plan)

  if not @plans.has(plan) {
    fail ChainError { message: "hotel {@name} has no plan {plan}" }
  }
}

fn Listing.require_plans(self, plans: [Text]) {
  claim succeeds == every plan in plans { @plans.has(plan) }

  for plan in plans { @require_plan(plan) }
}

fn validate_restriction(listings: [Listing], scoped: Scoped) {
  proved require are_sound(listings)
  claim succeeds == (is_matched(listings, scoped) and is_well_formed(scoped.restriction.period))

  period = scoped.restriction.period
  if period.last < period.first { fail ChainError { message: "it ends before it begins" } }
  if period.weekdays.is_empty() { fail ChainError { message: "it has no weekdays" } }
  if not period.has_a_day() {
    fail ChainError { message: "none of its dates is on one of its weekdays" }
  }

  if scoped.hotel is some(name) {
    listing = find_listing(listings, name)
    if scoped.plan is some(plan) { listing.require_plan(plan) }
  } else if scoped.plan is some(plan) and not listings.any(listing => listing.plans.has(plan)) {
    fail ChainError { message: "no hotel has a plan {plan}" }
  }
}

fn validate_waivers(
  grants: [Grant],
  max_nights: Nights,
  listings: [Listing],
  restrictions: [Scoped],
) {
  proved require are_sound(listings)
  claim succeeds
    == every grant in grants { is_grantable(grant, max_nights, listings, restrictions) }

  // A large chain has too many restrictions to go through them for each waiver.
  var by_hotel = Map<Text, Set<Text>>()
  for index, grant in grants {
    invariant every done in grants[..index] {
      is_grantable(done, max_nights, listings, restrictions)
    }

    invariant every listing in listings {
      if by_hotel.get(listing.name) is some(labels) {
        every label: Text {
          labels.has(label) == is_waivable(label, listing, restrictions)
        }
      }
    }

    {
      listing = find_listing(listings, grant.hotel)
      labels = by_hotel.get_or_insert_by(grant.hotel, () => listing.waivable_labels(restrictions))
      grant.validate(max_nights, labels)
    } catch e {
      fail ChainError { message: "waivers[{index}]: {e.message}" }
    }
  }
}

fn Listing.waivable_labels(self, restrictions: [Scoped]) -> Set<Text> {
  claim every label: Text { result.has(label) == is_waivable(label, self, restrictions) }

  var labels = Set<Text>()
  for scoped in restrictions {
    if scoped.hotel is some(name) and name != @name { continue }
    if scoped.plan is some(plan) and not @plans.has(plan) { continue }
    if scoped.restriction.rule is not :closed { labels.add(scoped.restriction.label) }
  }

  labels
}

fn Grant.validate(self, max_nights: Nights, waivable: Set<Text>) {
  if @waiver.stay.nights() > max_nights {
    fail ChainError { message: "no stay may be longer than {max_nights.with_noun("night")}" }
  }

  if @waiver.labels.is_empty() { fail ChainError { message: "it has no labels" } }
  if @waiver.labels.first_where(label => not waivable.has(label)) is some(label) {
    fail ChainError { message: "hotel {@hotel} has no restriction {label} that can be waived" }
  }
}

spec fn lifts_nothing(label: Text, restrictions: [Scoped]) -> Bool {
  every scoped in restrictions {
    scoped.restriction.label != label or scoped.restriction.rule == :closed
  }
}

// Returns those of the labels that are on no restriction for any hotel, closures aside. They're
// sorted, and come once each.
pub fn unwaivable(chain: Chain, labels: [Text]) -> List<Text> {
  claim every label: Text {
    result.has(label) == (labels.has(label) and lifts_nothing(label, chain.restrictions))
  }

  var left = Set.of(labels)
  for at, scoped in chain.restrictions {
    invariant every label: Text {
      left.has(label) == (labels.has(label) and lifts_nothing(label, chain.restrictions[..at]))
    }

    if scoped.restriction.rule is not :closed { left.swap_remove(scoped.restriction.label) }
  }

  left.keys().sorted()
}

fn find_listing(listings: [Listing], name: Str) -> read Listing {
  listings.first_where(listing => listing.name == name)
    else fail ChainError { message: "there's no hotel {name}" }
}

// The layer has the restrictions with this plan, or with none, that hold in the hotel, and no
// others.
pub spec fn is_layer(found: [Restriction], chain: Chain, hotel: Str, plan: Text?) -> Bool {
  every scoped in chain.restrictions {
    if reaches(scoped, hotel, plan) { found.has(scoped.restriction) }
  }
    and every restriction in found {
      any scoped in chain.restrictions {
        scoped.restriction == restriction and reaches(scoped, hotel, plan)
      }
    }
}

spec fn reaches(scoped: Scoped, hotel: Str, plan: Text?) -> Bool {
  scoped.plan == plan and if scoped.hotel is some(name) { name == hotel }
}

spec fn is_offered(plan: Text, listing: Listing, only_plans: [Text]) -> Bool {
  listing.plans.has(plan) and (only_plans.size == 0 or only_plans.has(plan))
}

// These are just the plans that are offered, once each and in the order that they're listed.
pub spec fn are_offered_plans(names: [Text], listing: Listing, only_plans: [Text]) -> Bool {
  every name: Text { names.has(name) == is_offered(name, listing, only_plans) }
    and every j in 0..names.size {
      every i in 0..j { position(listing, names[i]) < position(listing, names[j]) }
    }
}

spec fn position(listing: Listing, plan: Text) -> Int { listing.plans.find(plan) else -1 }

// One of the hotel's plans continues on another just if the listing joins them in that direction.
pub spec fn has_joins_of(hotel: Hotel, listing: Listing) -> Bool {
  every plan in hotel.plans {
    every next: PlanIndex {
      plan.continues_on.has(next)
        == (next < hotel.plans.size
          and listing.joins.has(Join { from: plan.name, to: hotel.plans[next].name }))
    }
  }
}

pub spec fn has_waivers_of(hotel: Hotel, chain: Chain, name: Str) -> Bool {
  every waiver in hotel.waivers {
    any grant in chain.waivers { grant.hotel == name and grant.waiver == waiver }
  }
    and every grant in chain.waivers {
      if grant.hotel == name { hotel.waivers.has(grant.waiver) }
    }
}

// Gathers all that holds in one hotel. If `only_plans` isn't empty, the other plans are left out,
// as for a guest who doesn't qualify for them.
pub fn Chain.hotel(self, name: Str, only_plans: [Text] = []) -> Hotel fails ChainError {
  claim never panics
  claim terminates
  claim succeeds == any listing in @listings {
    listing.name == name and every plan in only_plans { listing.plans.has(plan) }
  }

  claim if succeeds {
    every listing in @listings {
      if listing.name == name {
        are_offered_plans(result.plans.map(plan => plan.name), listing, only_plans)
          and has_joins_of(result, listing)
      }
    }
  }

  claim if succeeds {
    result.name == name
      and result.max_nights == @max_nights
      and is_layer(result.restrictions, self, name, none)
      and every plan in result.plans { is_layer(plan.restrictions, self, name, plan.name) }
  }

  claim if succeeds { has_waivers_of(result, self, name) }

  listing = find_listing(@listings, name)
  listing.require_plans(only_plans)

  local = @restrictions.filter(scoped => scoped.hotel is not some(other) or other == name)
  names = listing.offered_plans(only_plans)
  plans = names.map(plan => Plan {
    name: plan,
    restrictions: layer(local, plan),
    continues_on: listing.joins_from(plan, names),
  })

  Hotel {
    name,
    max_nights: @max_nights,
    restrictions: layer(local, none),
    plans: Plans.of(plans) else panic("a chain's hotels all have plans"),
    waivers: @waivers.filter(grant => grant.hotel == name).map(grant => grant.waiver),
  }
}

fn Listing.offered_plans(self, only_plans: [Text]) -> List<Text> {
  proved require are_distinct(@plans)
  claim are_offered_plans(result, self, only_plans) and are_distinct(result)

  @plans.filter(plan => only_plans.is_empty() or only_plans.has(plan))
}

fn layer(local: [Scoped], plan: Text?) -> List<Restriction> {
  claim every scoped in local {
    if scoped.plan == plan { result.has(scoped.restriction) }
  }

  claim every restriction in result {
    any scoped in local { scoped.restriction == restriction and scoped.plan == plan }
  }

  local.filter(scoped => scoped.plan == plan).map(scoped => scoped.restriction)
}

// Returns the positions, among `names`, of the plans that a guest may move to.
fn Listing.joins_from(self, plan: Text, names: [Text]) -> List<PlanIndex> {
  proved require are_distinct(names)
  claim every next: PlanIndex {
    result.has(next) == (next < names.size and @joins.has(Join { from: plan, to: names[next] }))
  }

  @joins.filter(join => join.from == plan).filter_map(join => names.find(join.to))
}
