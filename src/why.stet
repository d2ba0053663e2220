// Words why a frame's first late pixel was late.
import ./blame { Charges }
import ./frame as frames { Frame }
import ./grid
import ./listing as listings { Listing }
import ./report

pub fn explain(frame: Frame, listing: Listing) -> Text {
  delay = blame.find(frame, listing) else return "No pixel was late.\n"
  outcome = if delay.ready is some(cycle) { "ready on cycle {cycle}" } else { "never ready" }
  reason = match delay.cause {
    :work(charges) => list_charges(charges, listing)
    :deadlock => "Held up by a deadlock.\n"
    :stopped(id) => "Held up by {grid.name(id)}, which {report.why_stopped(frame.programs, id)}.\n"
  }

  "The first late pixel was due on cycle {delay.due}, and {outcome}.\n{reason}"
}

fn list_charges(charges: Charges, listing: Listing) -> Text {
  var text = "Held up from cycle {charges.first_cycle} to {charges.last_cycle} by:\n"
  for index, entry in listing.entries {
    count = charges.counts[index]
    if count > 0 {
      text.add("  {grid.name(entry.id)} {entry.caption.value}: {count}\n")
    }
  }

  text
}
