// Plays a scenario in the fastest way that suits it, and adds up what happens.
import ./first_fit { Budget, Rest }
import ./printer { Printer }
import ./report { Report }
import ./samples { Sampler }
import ./scenario { Scenario }
import ./steps { Step }
import ./triage

pub fn play<E>(
  take scenario: Scenario,
  prints_plan: Bool,
  budget: Budget,
  edit sampler: Sampler,
  print: nonblocking fn([u8]) fails E,
) -> Report {
  var report = Report(scenario)
  var printer = if prints_plan { Printer(scenario.rack_names) } else { none }
  rest = first_fit.run(scenario, budget, prints_plan, edit sampler, step => {
    record(step, edit report, edit printer, print)
  }) else return report

  _ = triage.run(take rest.scenario, rest.changeover, step => {
    if step is :repair(_, repair) { sampler.offer(repair) }
    record(step, edit report, edit printer, print)
  })

  report
}

fn record<E>(
  step: Step,
  edit report: Report,
  edit printer: Printer?,
  print: nonblocking fn([u8]) fails E,
) {
  report.add(step)
  if edit printer is some(wanted) { wanted.print(step, print) }
}
