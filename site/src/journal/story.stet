// One pair's life, in words.
import ../rules/colony { Colony }
import ../rules/heirs { generations_at, site_taken_over }
import ../rules/names { family_name, pair_name }
import ../rules/neighborhoods { Neighborhood }
import ../rules/nests { Nest }
import ../rules/pairs { Pair }
import ../rules/ring_book { RingBook }

pub data Event { year: Int, text: Text }

pub fn life_story(book: RingBook, pair: Pair, this_year: Int) -> List<Event> {
  var events = List<Event>(), old_site: Nest? = none
  for i, stay in pair.stays {
    text = match stay.nest {
      some(nest) if nest == old_site => "Came back to their old site."
      some(nest) if i == 0 and nest == site_taken_over(book, pair) =>
        "Took over their parents' old site, {whereabouts(nest)}."
      some(nest) => "{if i == 0 { "Settled" } else { "Moved to a site" }} {whereabouts(nest)}."
      none => "Lost their site, and found no other."
    }

    events.push(Event { year: stay.year, text })
    if stay.nest is not none { old_site = stay.nest }
  }

  if not pair.is_alive(this_year) {
    events.push(Event { year: pair.last_year + 1, text: "Didn't return." })
  }

  events
}

fn whereabouts(nest: Nest) -> Text {
  "{Int(nest.row).with_noun("tile", "tiles")} up and {nest.place().column + 1} across"
}

// `years_at_site` is none if the pair isn't on the cliff.
pub fn status(colony: Colony, pair: Pair, years_at_site: Int?) -> Text {
  match years_at_site {
    some(1) if has_come_home(pair) => "Back at their old site this spring."
    some(1) if has_been_here_before(pair) => "Back at a site that they've had before."
    some(1) => "In their first spring at this site."
    some(years) => "At the same site for {years} springs running."
    none if not pair.is_alive(colony.year) => "Last seen in year {pair.last_year}."
    none if colony.sites.nests.has(pair.id) =>
      "Their site is spoiled. Mend it before spring, and they'll keep it."
    none => "Waiting offshore for a site."
  }
}

// A stay is written only when something changes, so the same nest twice has a wait in between.
fn has_come_home(pair: Pair) -> Bool {
  pair.stays.filter_map(stay => stay.nest) is [.., earlier, latest] and earlier == latest
}

fn has_been_here_before(pair: Pair) -> Bool {
  pair.stays.count(stay => stay.nest == pair.last_nest()) > 1
}

// It's none unless the pair took this site over.
pub fn heritage(book: RingBook, pair: Pair, site: Nest) -> Text? {
  generations = generations_at(book, pair, site)
  if generations == 1 { return none }
  "This site has been in the family for {generations} generations."
}

// A family may have several, so each is known by its earliest pair.
pub fn neighborhood(theirs: Neighborhood) -> Text {
  earliest = theirs.earliest()
  "In the {family_name(earliest.family)} neighborhood of {pair_name(earliest.id)}, which has {theirs.members.size} nests."
}

pub fn brood(pair: Pair) -> Text {
  if pair.chick_years.is_empty() { return "No chicks fledged." }
  fledged = "{pair.chick_years.size.with_noun("chick", "chicks")} fledged"
  if pair.recruits == 0 {
    "{fledged}."
  } else {
    "{fledged}, and {pair.recruits} came back to nest."
  }
}

// The short form, for a row of the family tree.
pub fn years(pair: Pair, this_year: Int) -> Text {
  if pair.is_alive(this_year) {
    "since {pair.first_year}"
  } else {
    "{pair.first_year}–{pair.last_year}"
  }
}
