// Words why a frame's first late pixel was late.
import ./assembler { Assembly }
import ./blame { Charges }
import ./grid
import ./listing as listings { Listing }
import ./report as reports { Report }

pub fn explain(assembly: Assembly, report: Report) -> Text {
  proved require report.model.is_of(assembly.programs, report.target)

  miss = report.first_late else return "No pixel was late.\n"
  delay = blame.find(assembly, report, miss)

  outcome = if delay.ready is some(cycle) { "ready on cycle {cycle}" } else { "never ready" }
  reason = match delay.cause {
    :work(charges) => list_charges(charges, assembly.listing)
    :deadlock => "Held up by a deadlock.\n"
    :stopped(id) =>
      "Held up by {grid.name(id)}, which {reports.why_stopped(assembly.programs, id)}.\n"
  }

  "The first late pixel was due on cycle {delay.due}, and {outcome}.\n{reason}"
}

fn list_charges(charges: Charges, listing: Listing) -> Text {
  var text = "Held up from cycle {charges.first_cycle} to {charges.last_cycle} by:\n"
  for index, entry in listing.entries {
    count = charges.counts[index]
    if count > 0 {
      text.add("  {grid.name(entry.id)} {entry.caption.value}: {count}\n")
    }
  }

  text
}
