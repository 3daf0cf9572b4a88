// The journal's counts: who is on the cliff as it stands, who is offshore, and what room is left.
part of colony

// A pair that's at its nest. `years` is how many springs it has been there, counting this one.
pub data Resident { key id: Int, nest: Nest, years: Int, has_chick: Bool, is_newcomer: Bool }

// Building can spoil a site in the middle of a year. Its pair is then off the cliff, but the site
// is still theirs if it's mended by the spring.
pub fn Colony.residents(self, airways: Airways) -> List<Resident> {
  claim every it in result {
    @sites.nests.get(it.id) == it.nest and suits(airways, it.nest)
  }

  claim every id, nest in @sites.nests {
    if suits(airways, nest) {
      any it in result { it.id == id }
    }
  }

  var found = List<Resident>()
  for id, nest in @sites.nests {
    if not suits(airways, nest) { continue }
    pair = @book.pairs.get(id) else never
    stay = pair.stays.last() else never
    found.push(Resident {
      id,
      nest,
      years: @year + 1 - stay.year,
      has_chick: pair.chick_years.has(@year),
      is_newcomer: pair.first_year == @year,
    })
  }

  found
}

// The pairs that found no room this spring, and those whose sites have been spoiled since.
pub fn Colony.offshore(self, airways: Airways, species: Species) -> Int {
  @latest_census().of(species).without_room()
    + @sites.nests.count((_, nest) => nest.species == species and not suits(airways, nest))
}

// How many more nests would fit if they were packed from the left. Birds may leave gaps.
pub fn Colony.room(self, airways: Airways, species: Species) -> Int {
  standing = @sites.without_spoiled(airways)
  var packed = List<Nest>()
  for space in suitable_nests(airways, species) {
    is_clear = not (packed.last() is some(last) and last.overlaps(space))
    if is_clear and standing.is_free(space) { packed.push(space) }
  }

  packed.size
}
