// Compares all that the command prints with the slow model's answers, on random rules files.
import random
import server/scenarios { run_command, write_file }
import /src/alternatives { Limits }
import /src/calendar { Stay }
import /src/hotels { Hotel }
import /src/model_chains { Supplied, date }
import /src/model_output { Expected }
import /src/rules_file
import /src/samples { march, stay }
import ./main { avoiding, printed, warned, with_tool }

fn expect_output(command: Str, expected: Expected) {
  expect run_command(command)
    == warned(printed(expected.exit_code, expected.lines), expected.warnings)
}

fn write_random_chain(edit rng: random.Rng, has_waivers: Bool) -> Supplied {
  chain = model_chains.either_chain(edit rng, has_waivers)
  write_file("random.json", model_chains.file_of(chain))
  chain
}

// What an audit or a rescue is asked about, as the command takes it and as the model does.
data Question { arguments: Text, hotels: List<Hotel>, span: Stay }

// Draws a span, and asks about it for the whole chain and for one of its hotels.
fn random_questions(edit rng: random.Rng, chain: Supplied) -> List<Question> {
  first = rng.below(8)
  last = first + rng.below(10)
  arguments = "random.json {date(march(first))} {date(march(last))}"
  span = stay(first, last + 1)
  all = chain.listings.map(listing => model_chains.hotel_of(chain, listing, []))
  one = all[rng.below(all.size)]
  [
    Question { arguments, hotels: all, span },
    Question { arguments: "{arguments} --hotel {one.name}", hotels: [one], span },
  ]
}

test "check prints what the model does, from a random rules file" (seed: u64) with scenarios {
  with_tool(() => {
    var rng = random.new(seed)
    chain = write_random_chain(edit rng, has_waivers: each(false, true))
    for _ in 0..12 {
      listing = chain.listings[rng.below(chain.listings.size)]
      plans = model_chains.random_plans(edit rng, listing)
      arrival = rng.below(12)
      wanted = stay(arrival, arrival + 1 + rng.below(6))
      limits = Limits {
        earliest: march(rng.below(12) - 5),
        count: rng.below(5),
        max_distance: rng.below(8),
      }

      var command =
        "check random.json {listing.name} {date(wanted.arrival)} {date(wanted.departure)}"
      command += " --earliest {date(limits.earliest)}"
      command += " --offers {limits.count} --within {limits.max_distance}"
      for plan in plans { command += " --plan {plan}" }
      hotel = model_chains.hotel_of(chain, listing, plans)
      expect_output(command, model_output.of_check(hotel, wanted, limits))
    }
  })
}

test "audit prints what the model does, from a random rules file" (seed: u64) with scenarios {
  with_tool(() => {
    var rng = random.new(seed)
    chain = write_random_chain(edit rng, has_waivers: each(false, true))
    for asked in random_questions(edit rng, chain) {
      expect_output("audit {asked.arguments}", model_output.of_audit(asked.hotels, asked.span))
    }
  })
}

test "rescue prints what the model does, from a random rules file" (seed: u64) with scenarios {
  with_tool(() => {
    var rng = random.new(seed)
    chain = write_random_chain(edit rng, has_waivers: each(false, true))
    questions = random_questions(edit rng, chain)
    for avoid in [List<Text>(), model_chains.random_avoid(edit rng, chain)] {
      for asked in questions {
        expected = model_output.of_rescue(asked.hotels, asked.span, avoid)
        expect_output(avoiding("rescue {asked.arguments}", avoid), expected)
      }
    }
  })
}

test "with a rescue's JSON added to the rules, the audit finds nothing" (seed: u64) with scenarios {
  with_tool(() => {
    var rng = random.new(seed)
    chain = write_random_chain(edit rng, has_waivers: true)
    arguments = "random.json {date(march(2))} {date(march(14))}"
    avoid = each(List<Text>(), model_chains.random_avoid(edit rng, chain))
    listed = run_command(avoiding("rescue {arguments} --json", avoid)).stdout
    unwaived = model_chains.file_of(Supplied { ..chain, waivers: [] })
    added =
      rules_file.parse(unwaived.replace(`"hotels"`, "\"waivers\": {listed}, \"hotels\"")).waivers

    // The last turn leaves none out.
    for left_out in 0..=added.size {
      var kept = copy added
      if left_out < added.size { _ = kept.remove(left_out) }
      write_file("random.json", model_chains.file_of(Supplied {
        ..chain,
        waivers: chain.waivers + kept,
      }))

      expect run_command("audit {arguments}").exit_code == if left_out < added.size { 1 } else { 0 }
    }
  })
}
