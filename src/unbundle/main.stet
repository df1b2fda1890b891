// unbundle CATALOG HOUSEHOLD SERVICE... --from MONTH [--months N] [--effort N]
import cli
import io
import json { Json }
import system
import time { YearMonth }
import unbundle { Account, Catalog, Effort, Household, Ids, Months, TooManyBundles }
import ../report

// Shows what dropping services does to a household's bill, and when it starts to save money.
data Options {
  catalog: cli.File,    // the provider's plans, bundles, commitments and gifts, as JSON
  household: cli.File,  // the household's services and agreements, as JSON
  services: Ids,        // the services to drop
  from: YearMonth,      // the first month without them, such as 2027-02
  months: Months = 24,  // how many months to show
  effort: Effort = 1,   // how many times the usual work the search may take
}

Options is cli.Cli {
  catalog as "CATALOG", household as "HOUSEHOLD", services as "SERVICE", from as "--from MONTH"
}

data BadFile { message: Text }

BadFile is Shown {
  fn text(self) -> Text { @message }
}

// The reading is strict, so that a misspelled field can't turn a condition off.
fn read_json<T: Json + Owned>(file: cli.File) -> T {
  contents = io.read(file.path())
  json.decode_strict<T>(contents) catch e { fail BadFile { message: "{file}: {e}" } }
}

fn run(options: Options) -> Text {
  account = Account(read_json<Catalog>(options.catalog), read_json<Household>(options.household))
  Options { services, from, months, effort, .. } = options
  report.describe(unbundle.quote(account, services, from, months, effort))
}

fn report_error(exit_code: u8, message: Str) -> u8 {
  io.report(exit_code, "unbundle: {system.unquoted_line(message)}")
}

fn main() -> u8 {
  options = cli.read<Options>("unbundle") catch e { return cli.report(e) }
  output = run(options) catch e {
    hint = if e is TooManyBundles(_) { "; --effort raises the limit" } else { "" }
    return report_error(2, "{e}{hint}")
  }

  io.with_stdout(add => add(output)) catch e {
    return report_error(3, "the output is incomplete: {e}")
  }

  0
}
