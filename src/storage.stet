// The files in an event's folder.
import io
import json { Json }
import ./breaks { Break }
import ./deals { Deal }
import ./log
import ./names
import ./plans { Plan, find_stray, names_differ }
import ./spots { Spot }

pub data StraySpot { advertiser: Text }
pub data SharedName { advertiser: Text }

// Returns none if no plan has been saved there.
pub fn load_plan(folder: Path) -> Plan? {
  saved = io.read("{folder}/plan.json") catch io.Error { reason: :missing, .. } { return none }
  decode(saved)
}

// A file that can't be read holds no plan that the scheduler could get back.
pub fn holds_plan(folder: Path, plan: Plan) -> Bool {
  saved = load_plan(folder) catch _ { return false }
  saved == plan
}

// The file may have been edited by hand. Reading it tests the claims on Plan and Break.
fn decode(saved: [u8]) -> Plan {
  claim if succeeds { names_differ(result.deals) }

  plan = json.decode_saved<Plan>(saved) catch problem {
    if stray_in(saved) is some(spot) { fail StraySpot { advertiser: spot.advertiser } }
    fail problem
  }

  check_names_differ(plan.deals)
  plan
}

// A plan without its claims. A broken claim doesn't say where it's broken, so this is used to look.
data Unchecked { deals: List<Deal> = [], breaks: List<Break> = [] }
Unchecked is Json

fn stray_in(saved: [u8]) -> Spot? {
  parts = json.decode<Unchecked>(saved) catch _ { return none }
  find_stray(parts.deals, parts.breaks, parts.breaks.map(lane => lane.lineup))
}

// Names that only look alike are let through, so that a plan from an earlier version opens.
fn check_names_differ(deals: [Deal]) {
  var taken = Set<Text>()
  for deal in deals {
    if not taken.add(names.spelling_key(deal.spot.advertiser)) {
      fail SharedName { advertiser: deal.spot.advertiser }
    }
  }
}

pub fn encode(plan: Plan) -> Text { json.pretty(json.encode(plan)) + "\n" }

pub fn save_plan(folder: Path, plan: Plan) { io.save("{folder}/plan.json", encode(plan)) }

pub fn save_log(folder: Path, plan: Plan) { io.save("{folder}/log.txt", log.text(plan)) }

// Some editors put this at the start of a file that they save.
const byte_order_mark = "\u{feff}"

// Whether log.txt is headed as final, and isn't what `save_log` would write now. It may be anything
// that someone has put there, so this never waits on a pipe or reads more than a log's worth.
pub fn has_stale_log(folder: Path, plan: Plan) -> Bool {
  path: Path = "{folder}/log.txt"
  {
    if io.stat(path)?.kind != :file { return false }
    file = io.open(path)
    is_final = [log.final_title, byte_order_mark + log.final_title].any(
      start => file.read_exact(0, start.size) == start.bytes
    )
    if not is_final { return false }

    current = log.text(plan)
    file.size() != current.size or file.read_exact(0, current.size) != current.bytes
  } catch _ {
    false  // A log that can't be read gets no warning.
  }
}
