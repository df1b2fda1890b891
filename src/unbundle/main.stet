// unbundle CATALOG HOUSEHOLD [SERVICE...] [--switch SERVICE=PLAN]... [--add SERVICE=PLAN]...
//   --from MONTH [--months N] [--effort N]
import cli
import io
import json { Json }
import system
import time { YearMonth }
import unbundle { Account, Catalog, Changes, Choice, Effort, Household, Months, TooManyBundles }
import ../report

// Shows what dropping, switching or adding services does to a bill, and when it starts to save
// money.
data Options {
  catalog: cli.File,     // the provider's plans, bundles, commitments and gifts, as JSON
  household: cli.File,   // the household's services and agreements, as JSON
  services: List<Text>,  // the services to drop
  switch: List<Text>,    // move one of the household's services to another plan
  add: List<Text>,       // start a new service with this id
  from: YearMonth,       // the month in which the changes happen, such as 2027-02
  months: Months = 24,   // how many months to show
  effort: Effort = 1,    // how many times the usual work the search may take
}

Options is cli.Cli {
  catalog as "CATALOG",
  household as "HOUSEHOLD",
  services as "SERVICE",
  switch as "--switch SERVICE=PLAN",
  add as "--add SERVICE=PLAN",
  from as "--from MONTH"
}

data BadFile { message: Text }

BadFile is Shown {
  fn text(self) -> Text { @message }
}

// The reading is strict, so that a misspelled field can't turn a condition off.
fn read_json<T: Json + Owned>(file: cli.File) -> T {
  contents = io.read(file.path())
  json.decode_strict<T>(contents) catch e { fail BadFile { message: "{file}: {e}" } }
}

data NoPlan { word: Text }

NoPlan is Shown {
  fn text(self) -> Text { "{json.quote(@word)} names no plan; write SERVICE=PLAN" }
}

// The words are sorted, so that the same mistake is named in any order.
fn read_choices(words: [Text]) -> List<Choice> {
  words.sorted().map(word => {
    (service, plan) = word.cut('=')
    Choice { service, plan: plan else fail NoPlan { word } }
  })
}

fn run(options: Options) -> Text {
  Options { services, switch, add, from, months, effort, .. } = options
  changes = Changes { drop: services, switch: read_choices(switch), add: read_choices(add) }
  account = Account(read_json<Catalog>(options.catalog), read_json<Household>(options.household))
  report.describe(unbundle.quote_changes(account, changes, from, months, effort))
}

fn report_error(exit_code: u8, message: Str) -> u8 {
  io.report(exit_code, "unbundle: {system.unquoted_line(message)}")
}

fn main() -> u8 {
  options = cli.read<Options>("unbundle") catch e { return cli.report(e) }
  output = run(options) catch e {
    hint = if e is TooManyBundles(_) { "; --effort raises the limit" } else { "" }
    return report_error(2, "{e}{hint}")
  }

  io.with_stdout(add => add(output)) catch e {
    return report_error(3, "the output is incomplete: {e}")
  }

  0
}
