// What a saved colony has to be like for the page to take it.
import json
import ./colony { Colony }

// The first release wrote this, before a save was checked against its ring book. It has pairs that
// have moved, waited and died, ancestors that are long dead, and families that are forgotten.
const sample: Str = embed "golden/year_50.json"

fn is_accepted(text: Str) -> Bool { json.try_decode<Colony>(text) is not none }

fn is_refused_with(from: Str, to: Str) -> Bool {
  expect sample.contains(from)
  not is_accepted(sample.replace(from, to))
}

test "a colony that the first release saved is read as it was" {
  expect json.encode(json.decode<Colony>(sample)) == sample.trim()
}

test "a save whose counters would give a number twice is refused" {
  for next_id in [-1, 0, 32] {
    expect is_refused_with(`"next_id":33`, "\"next_id\":{next_id}")
  }

  for next_family in [-1, 12] {
    expect is_refused_with(`"next_family":13`, "\"next_family\":{next_family}")
  }
}

test "a save in which a pair is filed under another's id is refused" {
  expect is_refused_with(`"id":14`, `"id":13`)
}

test "a save with a broken family line is refused" {
  expect is_refused_with(`"parent":2,`, `"parent":1,`)
  expect is_refused_with(`"parent":9,`, `"parent":14,`)
  expect is_refused_with(`"parent":9,`, "")
  expect is_refused_with(`"generation":3`, `"generation":4`)
  expect is_refused_with(`"family":1,"parent":9`, `"family":4,"parent":9`)
  expect is_refused_with(`"id":16,"species":"kittiwake"`, `"id":16,"species":"puffin"`)
}

test "a save in which a family has two founders is refused" {
  expect is_refused_with(`"family":6,`, `"family":4,`)
}

// Forgetting goes through the book backward, and would drop a parent that came after its offspring.
test "a save whose pairs are out of order is refused" {
  expect is_refused_with(`[14,{"id":14`, `[12,{"id":12`)
}

test "a save that has puffin pairs on guillemot nests is refused" {
  expect is_refused_with(`"species":"guillemot","family"`, `"species":"puffin","family"`)
}

test "a save with a nest that no living pair owns is refused" {
  for id in [2, 24, 33] {
    expect is_refused_with(`"nests":[`, "\"nests\":[[{id},{a_far_nest}],")
  }
}

const a_far_nest = `{"species":"kittiwake","row":9,"start":60}`

test "a save whose book has a pair somewhere else than at its nest is refused" {
  nest = `[23,{"species":"kittiwake","row":2,"start":3}],`
  expect is_refused_with(nest, "[23,{a_far_nest}],")
  expect is_refused_with(nest, "")
}
