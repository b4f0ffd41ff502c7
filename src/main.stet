// The command. This is the only module that reads files or prints.
import cli
import io
import system
import time { Date }
import ./findings { Criteria }
import ./grouping { Reach }
import ./layout
import ./progress
import ./refusal { Refusal }
import ./report
import ./tickets_csv
import ./works_csv

// Ranks the shared pipes and walls that may lie behind an estate's repair complaints.
data Options {
  layout: cli.File,         // the towers, stacks and walls, as JSON
  tickets: cli.File,        // the repair tickets and their costs, as CSV
  days: Size = 30,          // link complaints at most N days apart
  floors: Size = 1,         // link complaints at most N floors apart
  repeat_days: Size = 365,  // count a problem that returns within N days of a repair
  from: Date?,              // leave out tickets reported before DATE
  to: Date?,                // leave out tickets reported after DATE
  works: cli.File?,         // the works on stacks and walls, as CSV, for an action list
  quiet_days: Size = 90,    // with --works, a hot spot is quiet after more than N days with no call
} where not (from is some(first) and to is some(last) and first > last), "--from is after --to"

Options is cli.Cli {
  layout as "LAYOUT",
  tickets as "TICKETS",
  from as "--from DATE",
  to as "--to DATE",
  works as "--works FILE"
}

fn Options.criteria(self) -> Criteria {
  Criteria {
    reach: Reach { days: @days, floors: @floors },
    repeat_days: @repeat_days,
    from: @from,
    to: @to,
  }
}

data BadFile { name: Text, messages: List<Text> }

fn read_file<T: Owned>(file: cli.File, parse: fn(Str) -> T fails Refusal) -> T {
  parse(io.read_text(file.path())) catch Refusal(e) {
    fail BadFile { name: file.text(), messages: e.messages }
  }
}

fn make_report(options: Options) -> Text {
  built = read_file(options.layout, layout.parse)
  history = read_file(options.tickets, text => tickets_csv.parse(text, built))
  found = findings.analyze(built, history.tickets, options.criteria())
  recorded = options.works.map(file => read_file(file, text => works_csv.parse(text, built)))
  assessed = recorded.map(list => progress.assess(found, list, options.quiet_days))
  report.render(built, found, assessed, history.merged_rows)
}

fn main() -> u8 {
  options = cli.read<Options>("leakspots", reject_repeats: true) catch e { return cli.report(e) }
  text = make_report(options) catch e {
    match e {
      BadFile(file) => {
        for message in file.messages {
          Log.line("leakspots: {system.unquoted_line("{file.name}: {message}")}")
        }

        return 1
      }
      io.Error(cause) => return io.report(2, "leakspots: {cause}")
    }
  }

  // With `io.with_stdout` or a print, a closed pipe would end the program with 141.
  io.write_stdout(text) catch e {
    return io.report(3, "leakspots: the report is incomplete: {e}")
  }

  0
}
