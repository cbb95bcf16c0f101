// Plays a scenario in the fastest way that suits it, and adds up what happens.
import ./report { Report }
import ./shared/plan_lines
import ./shared/samples { Sampler }
import ./shared/scenario { Scenario }
import ./shared/steps { Step }
import ./ticks/play_ticks
import ./windows/play_windows { Budget, Rest }
import ./windows/printer { Printer }

pub fn play<E>(
  take scenario: Scenario,
  prints_plan: Bool,
  budget: Budget,
  edit sampler: Sampler,
  print: nonblocking fn([u8]) fails E,
) -> Report {
  rack_names = copy scenario.rack_names
  var recorder = Recorder { report: Report(scenario), prints_plan }, printer = Printer(rack_names)
  rest = play_windows.run(scenario, budget, prints_plan, edit sampler, progress => match progress {
    :step(step) => recorder.add(step, rack_names, print)
    :window(window) => printer.print_window(window, print)
  }) else return recorder.report

  _ = play_ticks.run(take rest.scenario, rest.changeover, step => {
    if step is :repair(_, repair) { sampler.offer(repair) }
    recorder.add(step, rack_names, print)
  })

  recorder.report
}

// Adds each step to the report, and prints it if the plan is wanted. `line` is kept to save
// allocations.
type Recorder { report: Report, prints_plan: Bool, line: Text = "" }

fn Recorder.add<E>(edit self, step: Step, rack_names: [Text], print: nonblocking fn([u8]) fails E) {
  @report.add(step)
  if not @prints_plan { return }

  @line.clear()
  plan_lines.add_line(edit @line, step, rack_names)
  if not @line.is_empty() { print(@line) }
}
