// The command that drives the library. It's the only module that reads or prints.
import cli
import io
import json
import printf
import system
import time
import zone
import /src/alternatives { Limits }
import /src/audit
import /src/calendar { Day, Stay }
import /src/chains { Chain, ChainError, Grant }
import /src/rescues
import /src/rules_file
import /src/verdicts
import /src/wording

// Decides which stays a hotel will accept, and finds and rescues nights that nobody can book.
type Command =
  // accept a stay, or refuse it and offer others
  | check(rules: cli.File, hotel: Text, arrival: time.Date, departure: time.Date, CheckOptions)
  // list the open nights from FIRST through LAST that can't be sold
  | audit(rules: cli.File, first: time.Date, last: time.Date, AuditOptions)
  // propose waivers that would sell the nights that the same audit lists
  | rescue(rules: cli.File, first: time.Date, last: time.Date, RescueOptions)

data CheckOptions {
  plans: List<Text>,  // use only this rate plan
  offers: Size = alternatives.default_count,  // how many alternatives to offer
  within: Size = alternatives.default_max_distance,  // how far they may move the two dates, in all
  earliest: time.Date?,  // offer no arrival before this date, which is today by default
}

data AuditOptions {
  hotel: Text?,  // look at this hotel only
}

data RescueOptions {
  hotel: Text?,  // look at this hotel only
  // waive this label only as a last resort among stays on one plan, and with a warning
  avoid: List<Text>,
  json: Bool = false,  // print only the waivers, in the form that the rules take
}

Command is cli.Cli
AuditOptions is cli.Cli { hotel as "--hotel NAME" }
RescueOptions is cli.Cli { hotel as "--hotel NAME", avoid as "--avoid LABEL" }

CheckOptions is cli.Cli {
  plans as "--plan NAME",
  offers as "--offers N",
  within as "--within DAYS",
  earliest as "--earliest DATE"
}

// `is_clear` is false if a stay was refused, or a night can't be sold.
data Answer { lines: List<Text>, is_clear: Bool, warnings: List<Text> = [] }

data BadInput { message: Text }

fn read_chain(file: cli.File) -> Chain {
  text = io.read(file.path()) catch e { fail BadInput { message: "{e}" } }
  rules_file.parse(text) catch e {
    message = match e {
      json.Error(reason) => "{reason}"
      ChainError(reason) => reason.message
    }

    fail BadInput { message: "the rules are invalid: {message}" }
  }
}

fn run(command: Command) -> Answer {
  claim never panics

  match command {
    :check(rules, name, arrival, departure, options) => {
      stay = Stay.between(arrival, departure)
        else fail BadInput { message: "the departure has to be after the arrival" }
      check(read_chain(rules), name, stay, options)
    }
    :audit(rules, first, last, options) => {
      span = span_of(first, last)
      audit_hotels(read_chain(rules), span, options)
    }
    :rescue(rules, first, last, options) => {
      span = span_of(first, last)
      rescue_hotels(read_chain(rules), span, options)
    }
  }
}

fn span_of(first: time.Date, last: time.Date) -> Stay {
  end = last.plus_days(1) else fail BadInput { message: "the calendar has no day after {last}" }
  Stay.between(first, end)
    else fail BadInput { message: "the last night can't be before the first" }
}

fn check(chain: Chain, name: Str, stay: Stay, options: CheckOptions) -> Answer {
  hotel = chain.hotel(name, options.plans)
  verdict = verdicts.check(hotel, stay)
  var lines = wording.verdict_lines(hotel, stay, verdict)
  if verdict is :refused(_) and options.offers > 0 {
    earliest = (options.earliest else today()).day_number()
    limits = Limits { earliest, count: options.offers, max_distance: options.within }
    lines += wording.offer_lines(hotel, limits, alternatives.closest(hotel, stay, limits))
  }

  Answer { lines, is_clear: verdict is :accepted(_) }
}

fn hotel_names(chain: Chain, only: Text?) -> List<Text> {
  if only is some(name) { [name] } else { chain.listings.map(listing => listing.name) }
}

fn audit_hotels(chain: Chain, span: Stay, options: AuditOptions) -> Answer {
  claim never panics

  names = hotel_names(chain, options.hotel)
  var lines = List<Text>(), total = 0
  for name in names {
    // Each night adds a line, so the total can't overflow.
    invariant 0 <= total <= lines.size

    hotel = chain.hotel(name)
    for night in audit.unsellable_nights(hotel, span) {
      // The same holds from night to night.
      invariant 0 <= total <= lines.size

      verdict = verdicts.check(hotel, Stay { arrival: night, departure: night + 1 })
      :refused(reasons) = verdict else panic("no stay includes an unsellable night")
      lines += wording.unsellable_lines(hotel, night, reasons)
      total += 1
    }
  }

  lines.push(wording.audit_summary(total, names.size))
  Answer { lines, is_clear: total == 0 }
}

fn rescue_hotels(chain: Chain, span: Stay, options: RescueOptions) -> Answer {
  claim never panics

  unknown = chains.unwaivable(chain, options.avoid).map(label => "\"{label}\"")
  if not unknown.is_empty() {
    fail BadInput {
      message: "--avoid: no restriction that can be waived has the label {unknown.join(" or ")}",
    }
  }

  names = hotel_names(chain, options.hotel)
  var lines = List<Text>(), grants = List<Grant>(), lost = List<Day>()
  for name in names {
    hotel = chain.hotel(name)
    rescue = rescues.rescue(hotel, span, options.avoid)
    lost += rescue.lost_nights
    for proposal in rescue.proposals {
      lines += wording.proposal_lines(hotel, proposal)
      grants.push(Grant { hotel: name, waiver: proposal.waiver })
    }
  }

  lines.push("{grants.size.with_noun("waiver")} for {wording.audit_summary(lost.size, names.size)}")
  if options.json { lines = [rules_file.waivers_json(grants)] }
  warnings = wording.unavoided_lines(grants, Set.of(options.avoid))
  Answer { lines, is_clear: lost.is_empty(), warnings }
}

// This is the local date, since an evening in Mexico is already tomorrow in UTC.
fn today() -> time.Date {
  local = zone.local(system.time_zone()) catch e { fail BadInput { message: "{e}" } }
  local.to_local(Clock.now()).date
}

// Names and labels come from the file, and mustn't be able to pass for lines of their own.
fn print_lines(lines: [Text]) {
  io.with_stdout(add => for line in lines { add("{printf.replace_control_chars(line)}\n") })
}

fn main() -> u8 {
  // Once there's an answer, the exit code is 0 or 1 just if it has been written.
  claim if run returned _ { (result <= 1) == (io.with_stdout returned _) }

  command = cli.read<Command>("stays", reject_repeats: true) catch e { return cli.report(e) }
  answer = run(command) catch e {
    message = match e {
      BadInput(bad) => bad.message
      ChainError(bad) => bad.message
    }

    return io.report(2, "stays: {system.unquoted_line(message)}")
  }

  // These come first, since a pipe that closes partway through the answer ends the program.
  for warning in answer.warnings {
    io.print_error("stays: warning: {printf.replace_control_chars(warning)}")
  }

  print_lines(answer.lines) catch e {
    return io.report(2, "stays: the answer couldn't be written: {e}")
  }

  if answer.is_clear { 0 } else { 1 }
}
