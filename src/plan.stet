// What's saved about a bay.
import json { Json }
import ./arrangement { Bay, Shelf }
import ./week { Package }

pub data Plan {
  bay: Bay,
  last_week: List<Shelf>,
  // The packages that stood on last week's shelves, by their codes.
  last_packages: Map<Text, Package> = Map(),
  this_week: List<Shelf>,
}

Plan is Json { is_saved = true }

pub fn Plan.new(bay: Bay) -> Plan {
  shelves = arrangement.standard_shelves(bay)
  Plan { bay, last_week: shelves, this_week: shelves }
}

pub fn Plan.to_json(self) -> Text { "{json.pretty(json.encode(self))}\n" }

pub fn Plan.from_json(saved: [u8]) -> Plan { json.decode_saved<Plan>(saved) }

test "a plan reads back as it was saved" (plan: Plan) {
  expect Plan.from_json(plan.to_json().bytes) == plan
}

test "a plan that was saved without last week's packages can be read" {
  saved = `{"bay": {"width": 900, "height": 900}, "last_week": [], "this_week": []}`
  expect Plan.from_json(saved.bytes).last_packages.is_empty()
}

test "a block that was saved without a backstop has none, and is written as it was" {
  fitting = `{"level":100,"depth":450,"max_kilograms":80}`
  shelves = `[{"fitting":` + fitting + `,"blocks":[{"code":"B","facings":2}]}]`
  saved = `{"bay":{"width":900,"height":900},"last_week":[],"this_week":` + shelves + `}`
  plan = Plan.from_json(saved.bytes)
  expect plan.this_week[0].blocks[0].backstop is none and json.encode(plan).contains(shelves)
}
