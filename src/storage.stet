// The files in an event's folder.
import io
import json
import unicode
import ./deals { Deal }
import ./log
import ./plans { Plan, names_differ }

pub data StraySpot { advertiser: Text }
pub data SharedName { advertiser: Text }

// Returns none if no plan has been saved there.
pub fn load_plan(folder: Path) -> Plan? {
  saved = io.read("{folder}/plan.json") catch io.Error { reason: :missing, .. } { return none }
  decode(saved)
}

// The file may have been edited by hand. Reading it tests the claims on Plan and Break.
fn decode(saved: [u8]) -> Plan {
  claim if succeeds { names_differ(result.deals) }

  plan = json.decode_saved<Plan>(saved)
  check_names_differ(plan.deals)
  for lane in plan.breaks {
    for spot in lane.lineup {
      if not plan.deals.any(deal => deal.spot == spot) {
        fail StraySpot { advertiser: spot.advertiser }
      }
    }
  }

  plan
}

fn check_names_differ(signed: [Deal]) {
  var taken = Set<Text>()
  for deal in signed {
    if not taken.add(unicode.name_key(deal.spot.advertiser)) {
      fail SharedName { advertiser: deal.spot.advertiser }
    }
  }
}

pub fn encode(plan: Plan) -> Text { json.pretty(json.encode(plan)) + "\n" }

pub fn save_plan(folder: Path, plan: Plan) { io.save("{folder}/plan.json", encode(plan)) }

pub fn save_log(folder: Path, plan: Plan) { io.save("{folder}/log.txt", log.text(plan)) }
