// What's unsafe about a scenario as it's given. None of it stops a run.
import ./crowding
import ./shared/scenario { Scenario }

pub fn list(scenario: Scenario) -> List<Text> {
  var warnings = List<Text>()
  (limit, parity) = (scenario.layout.rack_limit, scenario.layout.code.parity_shards())
  if limit > parity {
    warnings.push(
      "limit {limit} is above parity {parity}, so one rack can hold a fatal share of a stripe"
    )
  }

  if crowding.find(scenario.layout, scenario.rack_names.size) is some(over) {
    warnings.push(
      "stripes given over the limit: {over.count}, the first is stripe {over.stripe} "
        + "with {over.shards} shards in rack {scenario.rack_names[over.rack]}"
    )
  }

  warnings
}
