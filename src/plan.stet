// What's saved about a bay.
import json { Json }
import ./arrangement { Bay, Shelf }

pub data Plan { bay: Bay, last_week: List<Shelf>, this_week: List<Shelf> }

Plan is Json { is_saved = true }

pub fn Plan.new(bay: Bay) -> Plan {
  shelves = arrangement.standard_shelves(bay)
  Plan { bay, last_week: shelves, this_week: shelves }
}

pub fn Plan.to_json(self) -> Text { "{json.pretty(json.encode(self))}\n" }

pub fn Plan.from_json(saved: [u8]) -> Plan { json.decode_saved<Plan>(saved) }

test "a plan reads back as it was saved" (plan: Plan) {
  expect Plan.from_json(plan.to_json().bytes) == plan
}
