// The command that drives the library. It reads a mill and its diary, runs the season, and prints
// one report. It saves nothing.
import cli
import io
import json { Json }
import system
import time { Date }
import ./diary { Entry }
import ./figures { Mill }
import ./money { Money, Price }
import ./reports { Table }
import ./season { DayReport, Season }

// Once there are values, nothing is printed without a warning unless the diary reaches every day
// that was counted.
claim before io.with_stdout(_) {
  Season.values never called
    or io.print_error called
    or every diary.replay(_, entries, _) returned days {
      every counted in days { entries.any(entry => entry.date >= counted.day.date) }
    }
}

// Only the help is printed in any other way.
claim never uses Stdout except [io.with_stdout, print_help, cli.read, cli.report]

// Shares a sugar mill's daily crushing capacity among its growers.
data Options {
  diary: AtMostOneFile,  // what has happened so far, as JSON
  csv: Bool,             // print CSV
  command: Command,
}

// This is a list because an optional would keep only the last file that was named.
type AtMostOneFile = List<cli.File> where it.size <= 1, "can only be given once"

type Command =
  | allotments(mill: cli.File, OneDay)      // list each day's truckloads
  | timing(mill: cli.File, SoFar, Pricing)  // list each grower's gain or loss from timing
  | visits(mill: cli.File, SoFar)           // list when the harvester is at each farm

data OneDay {
  date: Date?,  // list only this day
}

data SoFar {
  through: Date?,  // count only as far as this day
}

data Pricing {
  price: GivenPrice?,  // also list what each gain is worth, at this price for a tonne of sugar
}

Options is cli.Cli { diary as "--diary FILE", command as "COMMAND" }
OneDay is cli.Cli { date as "--date DATE" }
SoFar is cli.Cli { through as "--through DATE" }
Pricing is cli.Cli { price as "--price PRICE" }

// A Price by itself could also be written with a sign, an exponent or further zeros.
data GivenPrice { per_tonne: Price }

GivenPrice is Shown {
  fn text(self) -> Text { "{@per_tonne}" }
}

GivenPrice is FromText {
  misfit = "must be from 0.01 to 50000, with two decimal places at most"

  fn read(text: Str) -> GivenPrice? {
    (whole, fraction) = text.cut('.')
    if whole.parse_digits(10) is none { return none }
    if fraction is some(places) and (places.size > 2 or places.parse_digits(10) is none) {
      return none
    }

    GivenPrice { per_tonne: try Price.of(try Money.read(text)) }
  }
}

data Failure { exit_code: u8, message: Text }

fn bad_data(message: Str) -> Failure { Failure { exit_code: 1, message } }

fn bad_usage(message: Str) -> Failure { Failure { exit_code: 2, message } }

fn read_json<T: Json + Owned>(file: cli.File, what: Str) -> T {
  contents = io.read(file.path()) catch e { fail bad_usage("{e}") }
  json.decode_strict<T>(contents) catch e { fail bad_data("{what}: {e}") }
}

// A season that has been run from its diary, with a report for each day that was closed.
data Replayed { season: Season, entries: List<Entry>, days: List<DayReport> }

fn replay_files(mill_file: cli.File, diary_file: cli.File?, last_day: Date?) -> Replayed {
  mill = read_json<Mill>(mill_file, "mill")
  entries = if diary_file is some(file) { read_json<List<Entry>>(file, "diary") } else { [] }

  var season = Season.new(mill) catch e { fail bad_data("mill: {e}") }
  if last_day is some(date) and not season.is_open_on(date) {
    fail bad_usage("{date} isn't a day of the season")
  }

  days = diary.replay(edit season, entries, last_day) catch e { fail bad_data("diary: {e}") }
  Replayed { season, entries, days }
}

fn run(options: Options) {
  match options.command {
    :allotments(mill, only) => list_allotments(options, mill, only.date)
    :timing(mill, so_far, pricing) =>
      list_timing(options, mill, so_far.through, pricing.price?.per_tonne)
    :visits(mill, so_far) => list_visits(options, mill, so_far.through)
  }
}

fn list_allotments(options: Options, mill: cli.File, date: Date?) {
  Replayed { season, days, .. } = replay_files(mill, options.diary.first(), date)
  print(reports.allotments(if date is none { days[..] } else { days.last_items(1) }), options.csv)
  warn_of_cane_left(season)
}

fn list_timing(options: Options, mill: cli.File, through: Date?, price: Price?) {
  Replayed { season, entries, days } = replay_files(mill, options.diary.first(), through)

  // This comes before the report, since a reader that stops early ends the program.
  if price is not none { warn_of_forecast(entries, days) }

  values = price.map(per_tonne => season.values(per_tonne))
  print(reports.timing(season.outcomes(), values), options.csv)
  warn_of_cane_left(season)
}

fn list_visits(options: Options, mill: cli.File, through: Date?) {
  Replayed { season, .. } = replay_files(mill, options.diary.first(), through)
  print(reports.visits(season.visits()), options.csv)
  warn_of_cane_left(season)
}

fn print(report: Table, as_csv: Bool) {
  text = if as_csv { report.csv() } else { report.aligned() }
  io.with_stdout(add => add(text)) catch e {
    fail Failure { exit_code: 3, message: "the output is incomplete: {e}" }
  }
}

fn warn_of_forecast(entries: [Entry], days: [DayReport]) {
  date = diary.forecast_from(entries, days) else return
  io.print_error("cane-shares: the values are a forecast from {date}")
}

fn warn_of_cane_left(season: Season) {
  left = season.members.sum(member => Int(member.account.left()))
  if season.today() is none and left > 0 {
    io.print_error(
      "cane-shares: the season ends with {left.with_noun("load", "loads")} undelivered"
    )
  }
}

// cli's own help says that every list can be repeated, which isn't true of --diary.
fn print_help(lines: [LogLine]) {
  for line in lines { Console.print("{line}".replace(" (can be repeated)", "")) }
}

fn main() -> u8 {
  options = cli.read<Options>("cane-shares", prints_help: false) catch e {
    if e.reason is not :help { return cli.report(e) }
    print_help(e.help)
    return 0
  }

  run(options) catch failure {
    return io.report(failure.exit_code, "cane-shares: {system.unquoted_line(failure.message)}")
  }

  0
}
