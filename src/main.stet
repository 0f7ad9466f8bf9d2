// The command: it reads the files, has the other modules appraise them, and prints the report.
import cli
import io
import system
import time { Date }
import ./appraisal
import ./exclusions
import ./levels
import ./lots
import ./money
import ./premiums { Premiums }
import ./pricing { Footing }
import ./rates { Rates }
import ./report
import ./rows { Mistake }
import ./valuation { Valuation }

// Estimates an antique's value range from auction results, and shows how each was treated.
data Options {
  // a CSV file with id, date, house, status, price, currency, basis, earlier and description
  sales: cli.File,
  currency: Text,  // the currency of the range, such as USD
  premiums: AtMostOneFile,  // a CSV file with house, currency, since, above and percent
  rates: AtMostOneFile,  // a CSV file with date, from, to and rate
  max_rate_age: Size = 31,  // how many days before a sale its rate may be dated
  as_of: Date?,  // the valuation date, after which no sale counts
  index: AtMostOneFile,  // a CSV file with date and level, to bring prices up to the valuation date
  max_index_age: Size = 366,  // how many days before a date its index level may be dated
  exclude: List<cli.AnyText>,  // a sale to leave out, and why (give it once for each sale)
}

// This is a List because cli would otherwise keep the last file, and drop the others unseen.
type AtMostOneFile = List<cli.File> where it.size <= 1, "can only be given once"

Options is cli.Cli {
  sales as "SALES",
  currency as "-c --currency CODE",
  premiums as "-p --premiums FILE",
  rates as "-r --rates FILE",
  max_rate_age as "--max-rate-age DAYS",
  as_of as "--as-of DATE",
  index as "--index FILE",
  max_index_age as "--max-index-age DAYS",
  exclude as "--exclude \"ID, REASON\""
}

type BadInput { message: Text }

fn load<T: Owned>(file: cli.File, parse: fn(Str) -> T fails Mistake) -> T {
  text = io.read_text(file.path()) catch e { fail BadInput { message: "{e.unquoted()}" } }
  parse(text) catch e {
    fail BadInput { message: "{file.path()}, line {e.line}: {e.message}" }
  }
}

fn load_footing(options: Options) -> Footing {
  currency = money.parse_currency(options.currency)
    else fail BadInput { message: "--currency should be a code such as USD" }
  Footing {
    currency,
    premiums: if options.premiums is [file] { load(file, premiums.read) } else { Premiums() },
    rates: if options.rates is [file] { load(file, rates.read) } else { Rates.of([]) },
    max_rate_age: options.max_rate_age,
    valuation: load_valuation(options),
  }
}

fn load_valuation(options: Options) -> Valuation? {
  [file] = options.index else return options.as_of.map(date => Valuation(date))
  date = options.as_of else fail BadInput { message: "--as-of is needed with --index" }
  index = load(file, text => levels.read(text, options.max_index_age))
  Valuation.indexed(date, index) catch lack {
    reason = match lack {
      :no_level => "it has none on or before that day"
      :stale_level(level, max_age) => {
        limit = max_age.with_noun("day", "days")
        "the last, of {level.date}, was more than {limit} old"
      }
    }

    fail BadInput { message: "--index has no level for {date}: {reason}" }
  }
}

fn complain(exit_code: u8, message: Str) -> u8 {
  io.report(exit_code, "comps: {system.unquoted_line(message)}")
}

// cli's help says that any List can be repeated, which isn't true of an AtMostOneFile.
fn explain_usage(e: cli.Error) -> u8 {
  if e.reason is not :help { return cli.report(e) }
  for line in e.help { Console.print("{line}".replace(" (can be repeated)", "")) }
  0
}

fn main() -> u8 {
  options = cli.read<Options>("comps", prints_help: false) catch e { return explain_usage(e) }
  footing = load_footing(options) catch e { return complain(2, e.message) }
  records = load(options.sales, lots.read) catch e { return complain(2, e.message) }
  excluded = exclusions.read(options.exclude.map(request => request.text()), records) catch e {
    return complain(2, "--exclude: {e.message}")
  }

  outcome = appraisal.appraise(records, footing, excluded)
  io.with_stdout(add => add(report.write(records, outcome, footing))) catch e {
    return complain(3, "the report is incomplete: {e.text()}")
  }

  if outcome.range is none { 1 } else { 0 }
}
