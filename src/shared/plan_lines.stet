// Writes the steps of a run as lines of text.
import ./cluster { Rack }
import ./steps { Repair, Step }

pub fn add_line(edit text: Text, step: Step, rack_names: [Text]) {
  match step {
    :repair(tick, repair) => {
      text.add("tick {tick} stripe {repair.stripe} margin {repair.margin} shard {repair.shard}")
      text.add(" to {rack_names[repair.destination]} from")
      add_helpers(edit text, repair, repair.destination, rack_names)
      for sender in repair.senders { add_helpers(edit text, repair, sender, rack_names) }
      if repair.replaces is some(rack) { text.add(" replacing {rack_names[rack]}") }
      text.push('\n')
    }
    :loss(tick, stripe) => text.add("tick {tick} stripe {stripe} lost\n")
    :unavailable(tick, stripe) => text.add("tick {tick} stripe {stripe} unavailable\n")
    :stuck(stripe, margin) => text.add("stuck stripe {stripe} margin {margin}\n")
    :repairs(_, _, _, _) | :wait(_, _, _) => {}
  }
}

// Adds one rack's partial sum, as in ` east:0+3`, or nothing if the rack has no helpers.
fn add_helpers(edit text: Text, repair: Repair, rack: Rack, rack_names: [Text]) {
  var is_first = true
  for helper in repair.helpers {
    if helper.rack != rack { continue }
    if is_first { text.add(" {rack_names[rack]}:") } else { text.push('+') }
    text.add_int(helper.shard)
    is_first = false
  }
}
