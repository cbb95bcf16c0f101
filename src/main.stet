// The command: reads a scenario, plays it, and prints the plan and the report.
import cli
import io
import system
import ./input
import ./play
import ./shared/cluster { Code }
import ./shared/samples { Sampler }
import ./shared/scenario { Invalid }
import ./warnings
import ./windows/play_windows { Budget }

// Orders erasure-code repairs after rack failures, and reports the time that stripes spend at risk.
data Options {
  files: List<cli.File>,  // the scenario, in one or more parts (default: standard input)
  plan: Bool,             // print each repair, and each lost, unavailable or stuck stripe
  samples: Size = 100,    // how many repairs to carry out on real bytes
  data: cli.File?,        // the bytes for those repairs (default: random ones)
}

Options is cli.Cli { files as "FILE" }

table Outcome  | exit_code: u8 {
  all_repaired | 0
  not_repaired | 1
  bad_input    | 2
  output_lost  | 3
  wrong_bytes  | 4
}

// Standard output. Unlike the function that `io.with_stdout` passes, this can be used while other
// cores work.
type Output { unchecked: Int = 0 }

// Looks for a failure now and then, so that a long plan stops soon after the disk fills.
fn Output.add(edit self, bytes: [u8]) {
  Stdout.write(bytes)
  @unchecked += bytes.size
  if @unchecked < 64 * 1024 { return }

  @unchecked = 0
  if Stdout.flush() is :failed(reason) and reason != :busy {
    fail io.Error { path: "standard output", reason }
  }
}

fn read_contents(file: cli.File?, code: Code) -> List<u8> {
  named = file else return samples.random_contents(code)
  contents = io.read(named.path())
  if contents.is_empty() {
    fail Invalid { message: "--data is empty, so it would check nothing" }
  }

  if contents.all(byte => byte == 0) {
    fail Invalid { message: "--data is all zeros, so it would check nothing" }
  }

  contents
}

fn run(options: Options) -> Outcome {
  scenario = input.read_scenario(options.files) catch io.Error(e) {
    fail Invalid { message: "{e}" }
  }

  code = scenario.layout.code
  contents = read_contents(options.data, code) catch io.Error(e) { fail Invalid { message: "{e}" } }

  // These wait until all of the input has been accepted, so that an error is written alone.
  for warning in warnings.list(scenario) { io.print_error("triage: warning: {warning}") }

  var sampler = Sampler(options.samples), output = Output {}
  report = play.play(scenario, options.plan, Budget {}, edit sampler, bytes => output.add(bytes))
  verdict = sampler.check(code, contents)
  output.add(report.summary())
  output.add(verdict.summary())
  if not verdict.wrong.is_empty() { return :wrong_bytes }
  if report.is_all_repaired() { :all_repaired } else { :not_repaired }
}

fn complain(outcome: Outcome, message: Str) -> u8 {
  io.report(outcome.exit_code, "triage: {system.unquoted_line(message)}")
}

fn main() -> u8 {
  options = cli.read<Options>("triage") catch e { return cli.report(e) }
  var outcome = Outcome.all_repaired

  // This fails if any output was lost.
  io.with_stdout(_ => { outcome = run(options) }) catch e {
    return match e {
      Invalid(invalid) => complain(:bad_input, invalid.message)
      io.Error(error) => complain(:output_lost, "the output is incomplete: {error}")
    }
  }

  outcome.exit_code
}
