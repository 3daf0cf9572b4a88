// Names for birds and families. They follow from a number, so none has to be saved.
import ./pairs { Pair }

const hens: List<Text> = [
  "Ailsa", "Morag", "Isla", "Effie", "Greta", "Inga", "Nessa", "Oona", "Peggy", "Rhona", "Sigrid",
  "Thora", "Una", "Wren", "Bridie", "Cora", "Dilys", "Freya", "Hattie", "Jessie", "Kirsty", "Lorna",
  "Mabel", "Nora", "Olive", "Pearl", "Runa", "Tilly", "Vaila", "Winnie", "Astrid",
]

const cocks: List<Text> = [
  "Finlay", "Angus", "Erlend", "Magnus", "Hamish", "Olaf", "Rory", "Sweyn", "Tam", "Ewan", "Bram",
  "Callum", "Dougal", "Fergus", "Gil", "Hakon", "Ivor", "Jock", "Kip", "Lachlan", "Murdo", "Ninian",
  "Otto", "Percy", "Rolf", "Sandy", "Torquil", "Ulf", "Wilf",
]

const islands: List<Text> = [
  "Foula", "Skomer", "Noss", "Hirta", "Lundy", "Fidra", "Handa", "Rathlin", "Mingulay", "Sula",
  "Boreray", "Canna", "Lunga", "Unst", "Mousa", "Staffa", "Ramsey", "Saltee", "Copinsay", "Bardsey",
  "Skellig", "Mykines", "Grimsey", "Runde", "Fetlar", "Westray", "Coquet", "Farne", "Soay", "Rona",
  "Shiant", "Sanda", "Stroma", "Swona", "Lambay", "Burhou", "Annet", "Nolsoy", "Papey", "Hornoy",
]

// The two lists' lengths share no factor, so hundreds of pairs go by before both names repeat.
pub fn pair_name(id: Int) -> Text {
  "{hens[id.floor_mod(hens.size)]} & {cocks[id.floor_mod(cocks.size)]}"
}

// Founders are named for the island that they came from.
pub fn family_name(family: Int) -> Text {
  island = islands[family.floor_mod(islands.size)]
  if family < islands.size { island } else { "{island} {family / islands.size + 1}" }
}

pub fn full_name(pair: Pair) -> Text { "{pair_name(pair.id)} {family_name(pair.family)}" }

expect pair_name(0) == "Ailsa & Finlay" and pair_name(31) == "Ailsa & Erlend"
expect family_name(1) == "Skomer" and family_name(41) == "Skomer 2"
