// Things to aim for. Each is measured on the colony as it stands.
import ./cliff { Cliff }
import ./colony { Resident }
import ./perches { all_perches, footing_at }
import ./ring_book { RingBook }

pub table Challenge | title: Str             | goal: Int | counted: Str {
  crowd             | "Shoulder to shoulder" | 36        | "guillemot pairs on one perch"
  tenements         | "The tenements"        | 40        | "kittiwake pairs"
  meadow            | "Puffin meadow"        | 40        | "puffin pairs"
  shelter           | "Out of the wind"      | 45        | "pairs in hollows"
  dynasty           | "A dynasty"            | 7         | "generations of one family"
  faithful          | "Old faithfuls"        | 16        | "springs running at one site"
  city              | "Seabird city"         | 300       | "pairs in all"
}

pub fn Challenge.progress(self, cliff: Cliff, book: RingBook, residents: [Resident]) -> Int {
  match self {
    :crowd => largest_crowd(cliff, residents)
    :tenements => residents.count(it => it.nest.species == :kittiwake)
    :meadow => residents.count(it => it.nest.species == :puffin)
    :shelter => residents.count(it => footing_at(cliff, it.nest.place()) == :cave)
    :dynasty => residents.map(it => book.pairs[it.id].generation).max() else 0
    :faithful => residents.map(it => it.years).max() else 0
    :city => residents.size
  }
}

fn largest_crowd(cliff: Cliff, residents: [Resident]) -> Int {
  places = residents.filter(it => it.nest.species == :guillemot).map(it => it.nest.place())
  all_perches(cliff).map(perch => places.count(place => perch.holds(place))).max() else 0
}
