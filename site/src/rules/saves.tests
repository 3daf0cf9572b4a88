import ../journal/story
import ../words
import ./approach { Airways }
import ./families { close_kin, living_families }
import ./names { full_name }
import ./nests { Species }
import ./samples { dry, golden_year_50, grown }

const sample = golden_year_50

fn is_accepted(text: Str) -> Bool { read_colony(text) is not none }

fn is_refused_with(from: Str, to: Str) -> Bool {
  expect sample.contains(from)
  not is_accepted(sample.replace(from, to))
}

test "a colony that the first release saved is read as it was" {
  colony = read_colony(sample) else panic("the sample was refused")
  added_since = ",\"colors\":{json.encode(colony.colors)},\"cliffs\":[]"
  expect json.encode(colony).replace(added_since, "") == sample.trim()
}

test "an older save has no year to look back at, until its next spring" {
  var colony = read_colony(sample) else panic("the sample was refused")
  expect colony.first_kept_year() == 51 and colony.look_back(50) is none
  colony.next_spring(dry("_._.\"\"\"\".______"))
  expect colony.first_kept_year() == 51 and colony.look_back(51)?.colony.sites == colony.sites
}

test "a homecoming that happened by chance in the first release is told as one" {
  colony = read_colony(sample) else panic("the sample was refused")
  in_year_45 = [17, 23].flat_map(
    id => story.life_story(colony.book, colony.book.pairs[id], 50)
      .filter(it => it.year == 45)
      .map(it => it.text)
  )
  expect in_year_45 == ["Came back to their old site.", "Moved to a site 2 tiles up and 2 across."]
}

test "a site that was taken over by chance in the first release is told as one" {
  colony = read_colony(sample) else panic("the sample was refused")
  beginnings =
    colony.book.pairs.map((id, it) => (id, story.life_story(colony.book, it, 50)[0].text))
  expect beginnings.filter(it => not it.1.starts_with("Settled"))
    == [(16, "Took over their parents' old site, 2 tiles up and 1 across.")]
}

test "a save whose counters would give a number twice is refused" {
  for next_id in [-1, 0, 32] {
    expect is_refused_with(`"next_id":33`, "\"next_id\":{next_id}")
  }

  for next_family in [-1, 12] {
    expect is_refused_with(`"next_family":13`, "\"next_family\":{next_family}")
  }
}

test "a save in which a pair is filed under another's id is refused" {
  expect is_refused_with(`"id":14`, `"id":13`)
}

test "a save with a broken family line is refused" {
  expect is_refused_with(`"parent":2,`, `"parent":1,`)
  expect is_refused_with(`"parent":9,`, `"parent":14,`)
  expect is_refused_with(`"parent":9,`, "")
  expect is_refused_with(`"generation":3`, `"generation":4`)
  expect is_refused_with(`"family":1,"parent":9`, `"family":4,"parent":9`)
  expect is_refused_with(`"id":16,"species":"kittiwake"`, `"id":16,"species":"puffin"`)
}

test "a save in which a family has two founders is refused" {
  expect is_refused_with(`"family":6,`, `"family":4,`)
}

// Forgetting goes through the book backward, and would drop a parent that came after its offspring.
test "a save whose pairs are out of order is refused" {
  expect is_refused_with(`[14,{"id":14`, `[12,{"id":12`)
}

test "a save that has puffin pairs on guillemot nests is refused" {
  expect is_refused_with(`"species":"guillemot","family"`, `"species":"puffin","family"`)
}

test "a save with a nest that no living pair owns is refused" {
  for id in [2, 24, 33] {
    expect is_refused_with(`"nests":[`, "\"nests\":[[{id},{a_far_nest}],")
  }
}

const a_far_nest = `{"species":"kittiwake","row":9,"start":60}`

test "a save whose book has a pair somewhere else than at its nest is refused" {
  nest = `[23,{"species":"kittiwake","row":2,"start":3}],`
  expect is_refused_with(nest, "[23,{a_far_nest}],")
  expect is_refused_with(nest, "")
}

test "a save with a count that a spring would overflow is refused" {
  expect is_refused_with(`"next_id":33`, "\"next_id\":{Int.max_value()}")
  expect is_refused_with(`"recruits":0`, `"recruits":72057594037927936`)

  empty = json.encode(Colony(1))
  expect is_accepted(empty.replace(`"year":0`, `"year":1000000000000000`))
  expect not is_accepted(empty.replace(`"year":0`, "\"year\":{Int.max_value()}"))
}

test "a save with impossible dates is refused" {
  expect is_refused_with(`"year":50,"sites"`, `"year":49,"sites"`)
  expect is_refused_with(`"first_year":50`, `"first_year":51`)
  expect is_refused_with(`"stays":[{"year":50`, `"stays":[{"year":-9223372036854775807`)
  expect is_refused_with(`"chick_years":[47,`, `"chick_years":[47,47,`)
  expect is_refused_with(`{"year":50,"is_stormy"`, `{"year":51,"is_stormy"`)
  expect not is_accepted(json.encode(Colony(1)).replace(`"year":0`, `"year":-1`))
}

test "a diary that was edited by hand loses entries by their years, and not by their places" {
  edited = sample
    .replace(`{"year":21,"is_stormy"`, `{"year":40,"is_stormy"`)
    .replace(`{"year":45,"is_stormy"`, `{"year":3,"is_stormy"`)
  var colony = read_colony(edited) else panic("the save was refused")
  colony.next_spring(dry("___"))
  expect colony.censuses.map(it => it.year)
    == [40] + List.filled_by(30, i => 22 + i).filter(year => year != 45)
}

const odd_numbers = [Int.min_value(), -1, 0, 1, 50, 51, 72_057_594_037_927_936, Int.max_value()]

test "whichever number in a save is damaged, it's refused or the colony can go on" {
  set_time_limit(2m)
  airways = dry("_._.\"\"\"\".______")
  var accepted = 0
  for (from, to) in numbers_in(sample) {
    for number in odd_numbers {
      var colony = read_colony("{sample[..from]}{number}{sample[to..]}") else continue
      accepted += 1
      for _ in 0..2 {
        tell_everything(colony, airways)
        colony.next_spring(airways)
      }
    }
  }

  expect accepted > 1000
}

test "whichever number in a save is damaged, looking back at its years doesn't panic" {
  set_time_limit(2m)
  saved = json.encode(grown("_.___", 5))
  var shown = 0, refused = 0
  for (from, to) in numbers_in(saved) {
    for number in [0, 1, 2, 4, 5, Int.max_value()] {
      colony = read_colony("{saved[..from]}{number}{saved[to..]}") else continue
      for year in 1..=5 {
        if colony.look_back(year) is some(past) {
          tell_everything(past.colony, Airways(past.cliff))
          shown += 1
        } else {
          refused += 1
        }
      }
    }
  }

  expect shown > 1000 and refused > 0
}

// Where each number starts and ends.
fn numbers_in(text: Str) -> List<(Int, Int)> {
  var spans = List<(Int, Int)>()
  for at, byte in text.bytes {
    if byte.is_digit() and not text[at - 1].is_digit() {
      spans.push((at, text.skip(at, ascii_set("0123456789"))))
    }
  }

  spans
}

// Works out what the journal would show, any of which could overflow.
fn tell_everything(colony: Colony, airways: Airways) {
  _ = (colony.residents(airways), Species.all.map(it => colony.offshore(airways, it)))
  _ = colony.sites.nests.map((id, it) => story.heritage(colony.book, colony.book.pairs[id], it))
  _ = living_families(colony, airways).map(family => colony.colors[family.number])
  _ = colony.censuses.map(census => words.describe_year(census))
  for _, pair in colony.book.pairs {
    _ = (
      full_name(pair),
      story.life_story(colony.book, pair, colony.year),
      close_kin(colony.book, pair),
    )
  }
}
