// The command: reads a scenario, plays it, and prints the plan and the report.
import cli
import io
import system
import ./plan
import ./report { Report }
import ./scenario { Invalid, Parser, Scenario }
import ./triage

// Orders erasure-code repairs after rack failures, and reports the time that stripes spend at risk.
data Options {
  files: List<cli.File>,  // the scenario, in one or more parts (default: standard input)
  plan: Bool,             // print every repair, loss and stuck stripe before the report
}

Options is cli.Cli { files as "FILE" }

table Outcome  | exit_code: u8 {
  all_repaired | 0
  not_repaired | 1
  bad_input    | 2
  output_lost  | 3
}

fn read_scenario(files: [cli.File]) -> Scenario {
  var parser = Parser()
  if files.is_empty() { read_part(edit parser, io.stdin()) }
  for file in files { read_part(edit parser, io.reader(file.path())) }
  parser.finish()
}

fn read_part(edit parser: Parser, take reader: io.Reader) {
  name = copy reader.name
  var line_number = 0
  reader.each_line(line => {
    line_number += 1
    parser.add_line(line) catch e {
      fail Invalid { message: "{name}:{line_number}: {e.message}" }
    }
  })
}

fn run(options: Options, print: fn([u8]) fails io.Error) -> Outcome {
  scenario = read_scenario(options.files) catch io.Error(e) { fail Invalid { message: "{e}" } }
  rack_names = copy scenario.rack_names
  var report = Report(scenario.placement.stripe_count, scenario.placement.code.parity_shards())
  var line = ""
  triage.run(scenario, step => {
    report.add(step)
    if options.plan {
      line.clear()
      plan.add_line(edit line, step, rack_names)
      print(line)
    }
  })

  print(report.summary())
  if report.is_all_repaired() { :all_repaired } else { :not_repaired }
}

fn complain(outcome: Outcome, message: Str) -> u8 {
  io.report(outcome.exit_code, "triage: {system.unquoted_line(message)}")
}

fn main() -> u8 {
  options = cli.read<Options>("triage") catch e { return cli.report(e) }
  var outcome = Outcome.all_repaired
  io.with_stdout(print => { outcome = run(options, print) }) catch e {
    return match e {
      Invalid(invalid) => complain(:bad_input, invalid.message)
      io.Error(error) => complain(:output_lost, "the output is incomplete: {error}")
    }
  }

  outcome.exit_code
}
