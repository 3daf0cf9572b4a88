// The page's sentences, made from the rules' facts.
import ./rules/approach { Airways }
import ./rules/census { Census, Tally }
import ./rules/colony { Resident }
import ./rules/nests { Species, place_flaw }
import ./rules/perches { Perch, Shape }

pub table plural(species: Species) -> Str {
  :guillemot => "Guillemots"
  :kittiwake => "Kittiwakes"
  :puffin    => "Puffins"
}

pub table needs(species: Species) -> Str {
  :guillemot => "Broad rock, 3 tiles or more"
  :kittiwake => "Narrow rock, 1 or 2 tiles"
  :puffin    => "Turf, to burrow in"
}

pub table shape_name(shape: Shape) -> Str {
  :shelf   => "long shelf"
  :bracket => "tiny bracket"
  :hollow  => "sheltered hollow"
  :cap     => "grassy cap"
}

pub fn pairs(count: Int) -> Text { count.with_noun("pair", "pairs") }

pub fn describe_perch(airways: Airways, perch: Perch, residents: [Resident]) -> Text {
  shape = shape_name(perch.shape())
  flaw = place_flaw(airways, perch.first_place())
  if flaw == :awash { return "This {shape} is too low: the waves wash over it." }
  if flaw == :no_approach {
    return "This {shape} has no way in. Use Crack to cut up to it from the sea, or open it from the side."
  }

  tenants = Species.all.filter(species => species.likes(perch)).map(species => "{species.name}s")
  taken = residents.filter(it => perch.holds(it.nest.place())).sum(it => it.nest.species.nest_units)
  "A {shape} for {tenants.join(" and ")}, with {taken} of its {perch.units()} units taken."
}

pub fn describe_year(census: Census) -> Text {
  kept = census.total(it => it.kept)
  events = [
    (kept, if kept == 1 { "came back to its old site" } else { "came back to their old sites" }),
    (census.total(it => it.moved), "moved house"),
    (census.total(it => it.arrived), "nested for the first time"),
    (census.total(it => it.without_room()), "found no room"),
    (census.total(it => it.gone), "didn't return"),
  ]

  var clauses = List<Text>()
  for (count, event) in events {
    if count > 0 {
      clauses.push("{if clauses.is_empty() { pairs(count) } else { "{count}" }} {event}")
    }
  }

  spring = if clauses.is_empty() { "No birds came." } else { "{listed(clauses)}." }
  if census.total(it => it.nesting()) == 0 { return spring }
  gale = if census.is_stormy { " A summer gale swept the open ledges." } else { "" }
  "{spring}{gale} {census.total(it => it.chicks).with_noun("chick", "chicks")} fledged."
}

fn listed(items: [Text]) -> Text {
  last = items[items.size - 1]
  if items.size == 1 { last } else { "{items[..items.size - 1].join(", ")} and {last}" }
}

test "a year is told with every species added together" {
  var census = Census { year: 4, is_stormy: true }
  census.tallies[:puffin] = Tally { kept: 1, waiting: 2, chicks: 1 }
  census.tallies[:guillemot] = Tally {
    kept: 4,
    moved: 6,
    arrived: 7,
    turned_away: 8,
    gone: 9,
    chicks: 2,
  }

  expect describe_year(census)
    == "5 pairs came back to their old sites, 6 moved house, "
      + "7 nested for the first time, 10 found no room and 9 didn't return. "
      + "A summer gale swept the open ledges. 3 chicks fledged."
}

test "a year with no nests has no summer to tell of" {
  var census = Census { year: 1, is_stormy: true }
  expect describe_year(census) == "No birds came."
  census.tallies[:puffin] = Tally { turned_away: 1 }
  expect describe_year(census) == "1 pair found no room."
}
