// Plays a scenario in the fastest way that suits it, and adds up what happens.
import ./first_fit { Budget, Rest }
import ./plan
import ./report { Report }
import ./samples { Sampler }
import ./scenario { Scenario }
import ./triage

pub fn play<E>(
  take scenario: Scenario,
  prints_plan: Bool,
  budget: Budget,
  edit sampler: Sampler,
  print: fn([u8]) fails E,
) -> Report {
  rack_names = copy scenario.rack_names
  var report = Report(scenario.layout.stripe_count, scenario.layout.code.parity_shards())
  rest = if prints_plan {
    Rest { scenario, midway: none }
  } else {
    first_fit.run(scenario, budget, edit sampler, step => report.add(step)) else return report
  }

  var line = ""
  triage.run(take rest.scenario, rest.midway, step => {
    report.add(step)
    if step is :repair(_, repair) { sampler.offer(repair) }
    if prints_plan {
      line.clear()
      plan.add_line(edit line, step, rack_names)
      print(line)
    }
  })

  report
}
