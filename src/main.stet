// The command that drives the library. It's the only module that reads or prints.
import cli
import io
import json
import printf
import system
import time
import zone
import ./alternatives { Limits }
import ./calendar { Stay }
import ./chains { Chain, ChainError }
import ./rules_file
import ./verdicts
import ./wording

// Decides which stays a hotel will accept.
type Command =
  // accept a stay, or refuse it and offer others
  | check(rules: cli.File, hotel: Text, arrival: time.Date, departure: time.Date, CheckOptions)

data CheckOptions {
  plans: List<Text>,  // use only this rate plan
  offers: Size = alternatives.default_count,  // how many alternatives to offer
  within: Size = alternatives.default_max_distance,  // how far they may move the two dates, in all
  earliest: time.Date?,  // offer no arrival before this date, which is today by default
}

Command is cli.Cli

CheckOptions is cli.Cli {
  plans as "--plan NAME",
  offers as "--offers N",
  within as "--within DAYS",
  earliest as "--earliest DATE"
}

// `is_clear` is false if a stay was refused.
data Answer { lines: List<Text>, is_clear: Bool }

data BadInput { message: Text }

fn read_chain(file: cli.File) -> Chain {
  text = io.read(file.path()) catch e { fail BadInput { message: "{e}" } }
  rules_file.parse(text) catch e {
    message = match e {
      json.Error(reason) => "{reason}"
      ChainError(reason) => reason.message
    }

    fail BadInput { message: "the rules are invalid: {message}" }
  }
}

fn run(command: Command) -> Answer {
  match command {
    :check(rules, name, arrival, departure, options) => {
      stay = Stay.between(arrival, departure)
        else fail BadInput { message: "the departure has to be after the arrival" }
      check(read_chain(rules), name, stay, options)
    }
  }
}

fn check(chain: Chain, name: Str, stay: Stay, options: CheckOptions) -> Answer {
  hotel = chain.hotel(name, options.plans)
  verdict = verdicts.check(hotel, stay)
  var lines = wording.verdict_lines(hotel, stay, verdict)
  if verdict is :refused(_) and options.offers > 0 {
    earliest = (options.earliest else today()).day_number()
    limits = Limits { earliest, count: options.offers, max_distance: options.within }
    lines += wording.offer_lines(hotel, limits, alternatives.closest(hotel, stay, limits))
  }

  Answer { lines, is_clear: verdict is :accepted(_) }
}

// This is the local date, since an evening in Mexico is already tomorrow in UTC.
fn today() -> time.Date {
  local = zone.local(system.time_zone()) catch e { fail BadInput { message: "{e}" } }
  local.to_local(Clock.now()).date
}

fn main() -> u8 {
  command = cli.read<Command>("stays") catch e { return cli.report(e) }
  answer = run(command) catch e {
    message = match e {
      BadInput(bad) => bad.message
      ChainError(bad) => bad.message
    }

    return io.report(2, "stays: {system.unquoted_line(message)}")
  }

  // Names and labels come from the file, and mustn't be able to pass for lines of their own.
  for line in answer.lines { Console.print(printf.replace_control_chars(line)) }

  if answer.is_clear { 0 } else { 1 }
}
