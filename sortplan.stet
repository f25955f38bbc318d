// Sends each partly legible address to the most precise bin that all of its readings agree on.

import ./sorting/numerals { Number }
import ./sorting/plan_text { Draft, Label }
import ./sorting/regions
import ./sorting/routing { Clash, Routing }
import ./sorting/spelling { Format }

// The bin for manual review. A plan's own bins are numbered from 1, in the order it declares them.
export const review_bin = 0

// A compiled sort plan. Nothing changes one, so several threads may use it at once.
pub type Plan { format: Format, streets: Map<Text, Number>, labels: List<Label>, routing: Routing }

// Why a plan was refused.
pub data Refusal {
  // The line at fault, counting from 1.
  line: Int,
  // If the fault is an overlap, this is the later line that it overlaps.
  other_line: Int?,
  // An explanation for the plan's author.
  message: Text,
}

// Compiles the text of a sort plan. The result doesn't borrow the text.
export fn Plan.compile(text: [u8]) -> Plan fails Refusal {
  draft = plan_text.parse(text) catch bad {
    fail Refusal { line: bad.line, other_line: none, message: bad.message }
  }

  checked = Routing.new(draft.hierarchy, draft.routes) catch clash {
    fail refusal_for(clash, draft)
  }

  Plan { format: draft.format, streets: draft.streets, labels: draft.labels, routing: checked }
}

fn refusal_for(clash: Clash, draft: Draft) -> Refusal {
  var address = "code {draft.format.code_text(clash.point.code)}"
  for name, street in draft.streets {
    if street == clash.point.street { address.add(", {name}") }
  }

  shared = clash.first.region.meet(clash.second.region)
  if shared.houses != regions.all_numbers or shared.sides != regions.both_sides {
    address.add(", house {clash.point.house}")
  }

  Refusal {
    line: clash.first.line,
    other_line: clash.second.line,
    message: "line {clash.second.line} has the same priority and a different bin for {address}",
  }
}

// Returns how many bins there are, including manual review.
export fn Plan.bin_count(self) -> Int { @labels.size }

// Returns a bin's name, which lasts as long as the plan does, or none if there's no such bin.
export fn Plan.bin_name(self, bin: Int) -> Str? { (try @labels.get(bin)).name }
