import random
import ./calendar { Period, first_day, last_day }
import ./model
import ./model_rescues
import ./restrictions { Restriction }
import ./samples { during, hotel_with, labeled, march, plan, stay, waiver }
import ./waivers { Waiver }

fn proposed(hotel: Hotel, span: Stay, avoid: [Text] = []) -> List<Waiver> {
  rescue(hotel, span, avoid).proposals.map(proposal => proposal.waiver)
}

test "a proposal may leave after the span, but never arrives before it" {
  hotel = hotel_with([
    labeled("long", during(10, 10, :min_nights(3, :any_night))),
    labeled("short", during(10, 10, :max_nights(1, :any_night))),
    labeled("quiet", during(11, 11, :no_departure)),
  ])
  expect proposed(hotel, stay(1, 11)) == [waiver(9, 12, ["short"])]
  expect proposed(hotel, stay(10, 11)) == [waiver(10, 13, ["short"])]
}

test "a label counts once, however many restrictions have it" {
  no_arrival = during(1, 31, :no_arrival)
  hotel = hotel_with(
    [],
    [
      plan([labeled("a", no_arrival), labeled("b", no_arrival)]),
      plan(List.filled(3, labeled("c", no_arrival))),
    ],
  )
  expect proposed(hotel, stay(20, 22)) == [waiver(20, 22, ["c"])]
}

test "a proposal never joins plans, though one that did would be enough" {
  plans = [plan([during(11, 31, :closed)], [1]), plan([during(1, 10, :closed)])]
  hotel = hotel_with([labeled("x", during(10, 11, :min_nights(8, :any_night)))], plans)
  expect proposed(hotel, stay(1, 31)) == [waiver(10, 11, ["x"]), waiver(11, 12, ["x"])]
}

test "a rescue reaches each end of the calendar" {
  always = Period { first: first_day, last: last_day }
  hotel = hotel_with([Restriction { label: "x", period: always, rule: :no_arrival }])
  span = each(
    Stay { arrival: first_day, departure: first_day + 3 },
    Stay { arrival: last_day - 3, departure: last_day },
  )
  expect proposed(hotel, span) == [Waiver { stay: span, labels: ["x"] }]
}

test "a gap between closures is rescued quickly, with no maximum length" {
  rules = [
    during(1, 31, :min_nights(3, :any_night)),
    during(5, 9, :closed),
    during(12, 14, :closed),
  ]
  hotel = Hotel { ..hotel_with(rules), max_nights: Int.max_value() }
  expect proposed(hotel, stay(9, 14)) == [waiver(10, 12, ["sample"])]
}

// A hotel with a plan for each list, whose labels all forbid arriving in March.
fn hotel_needing(by_plan: [List<Text>]) -> Hotel {
  no_arrival = during(1, 31, :no_arrival)
  hotel_with([], by_plan.map(labels => plan(labels.map(label => labeled(label, no_arrival)))))
}

test "a stay that needs an avoided label is passed over, however few it needs in all" {
  hotel = hotel_needing([["a"], ["b", "c", "d"]])
  expect proposed(hotel, stay(20, 22), ["a"]) == [waiver(20, 22, ["b", "c", "d"])]
  expect proposed(hotel, stay(20, 22), ["A", "a ", "", "b"]) == [waiver(20, 22, ["a"])]
}

test "a night whose stays all need avoided labels gets one that needs the fewest" {
  hotel = hotel_needing([["a", "b"], ["a", "c", "d", "e"], ["a", "a", "c", "d"]])
  expect proposed(hotel, stay(20, 22), ["a"]) == [waiver(20, 22, ["a", "b"])]
  expect proposed(hotel, stay(20, 22), ["a", "b"]) == [waiver(20, 22, ["a", "c", "d"])]
}

test "one night that needs an avoided label doesn't lift the ban for the next" {
  hotel = hotel_with([
    labeled("a", during(5, 5, :min_nights(8, :any_night))),
    labeled("a", during(20, 21, :no_arrival)),
    labeled("b", during(20, 21, :max_nights(2, :any_night))),
  ])
  expect proposed(hotel, stay(1, 31)) == [waiver(5, 6, ["a"]), waiver(21, 22, ["a"])]
  expect proposed(hotel, stay(1, 31), ["a"]) == [waiver(5, 6, ["a"]), waiver(19, 22, ["b"])]
}

// One label that would otherwise be proposed, and others that may repeat, or be on nothing.
fn random_avoid(hotel: Hotel, seed: u64) -> List<Text> {
  var rng = random.new(seed +% 2)
  var avoid: List<Text> = List.filled_by(rng.below(3), _ => "r{rng.below(9)}")
  labels = proposed(hotel, stay(1, 18)).flat_map(each => each.labels)
  if rng.choice(labels) is some(label) { avoid.push(label) }
  avoid
}

test "proposes just what the model does" (seed: u64, start: u8) {
  hotel = each(model_rescues.troubled_hotel(seed), model.waived_hotel(seed))
  span = stay(start % 8, 10 + start / 32)
  avoid = each(List<Text>(), random_avoid(hotel, seed))
  found = rescue(hotel, span, avoid)
  expect found.lost_nights == model.unsellable_nights(hotel, span)
  expect found.proposals == model_rescues.proposals(hotel, span, avoid)
}

// Real proposals seldom overlap this much.
test "dropping spare stays along the way leaves what dropping them at the end does" (seed: u64) {
  var rng = random.new(seed), chosen = List<Choice>(), made = List<Proposal>()
  lost = List.filled_by(40, day => march(day)).filter(_ => rng.below(3) > 0)
  for night in lost {
    if made.any(each => each.waiver.stay.has_night(night)) { continue }
    wide = Stay { arrival: night - rng.below(9), departure: night + 1 + rng.below(4) }
    made.push(Proposal { waiver: Waiver { stay: wide, labels: [] }, plan: 0, obstacles: [] })
    add_choice(
      edit chosen,
      Candidate { stay: wide, plan: 0, label_count: 0, avoided_count: 0 },
      night,
    )
  }

  expect chosen.map(choice => choice.candidate.stay)
    == model_rescues.without_spares(made, lost).map(proposal => proposal.waiver.stay)
}

test "by the model's audit, the waivers are enough and none is spare" (seed: u64) {
  hotel = model_rescues.troubled_hotel(seed)
  span = stay(2, 16)
  added = proposed(hotel, span, each(List<Text>(), random_avoid(hotel, seed)))
  expect model.unsellable_nights(Hotel { ..hotel, waivers: hotel.waivers + added }, span) == []
  for at in 0..added.size {
    waivers = hotel.waivers + added[..at] + added[at + 1..]
    expect model.unsellable_nights(Hotel { ..hotel, waivers }, span) != []
  }
}

// The comparisons with the model say little about these unless its hotels have them.
test "the troubled hotels' proposals are often dropped, add to a waiver, or need several labels" {
  var total = 0, dropped = 0, adding = 0, several = 0, on_later_plan = 0
  for seed in 0..300 {
    hotel = model_rescues.troubled_hotel(u64(seed))
    proposals = rescue(hotel, stay(1, 18)).proposals
    total += proposals.size
    dropped += model_rescues.all_made(hotel, stay(1, 18)).size - proposals.size
    adding += proposals.count(each => hotel.waivers.any(other => other.stay == each.waiver.stay))
    several += proposals.count(each => each.waiver.labels.size > 1)
    on_later_plan += proposals.count(each => each.plan > 0)
  }

  expect total >= 600 and dropped >= 15 and adding >= 50 and several >= 100 and on_later_plan >= 100
}

test "in the troubled hotels, labels can often be avoided, and often can't" {
  var spared = 0, forced = 0
  for seed in 0..300 {
    hotel = model_rescues.troubled_hotel(u64(seed))
    avoid = random_avoid(hotel, u64(seed))
    if has_any_label(proposed(hotel, stay(1, 18), avoid), avoid) {
      forced += 1
    } else if has_any_label(proposed(hotel, stay(1, 18)), avoid) {
      spared += 1
    }
  }

  expect spared >= 20 and forced >= 20
}

fn has_any_label(waivers: [Waiver], labels: [Text]) -> Bool {
  waivers.any(each => each.labels.any(label => labels.has(label)))
}
