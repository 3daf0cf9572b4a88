import json
import test_tabs { css }
import ../rules/cliff { Cliff }
import ../rules/layout { Layout, kittiwake }
import ../visitor { drag, fidra_labels, neighborhoods, open_page }

with test_tabs

test "the neighborhoods are listed by size, and then by the arrival of their earliest pairs" {
  tab = open_page()
  tab.click("Families")
  expect neighborhoods(tab) == [
    "Foula guillemot 5 Sigrid & Bram",
    "Handa puffin 4 Nessa & Rory",
    "Foula guillemot 4 Rhona & Callum",
    "Sula guillemot 4 Olive & Torquil",
    "Fidra kittiwake 3 Inga & Olaf",
    "Rathlin puffin 3 Oona & Sweyn",
    "Fidra kittiwake 3 Olive & Rolf",
    "Sula guillemot 3 Winnie & Finlay",
  ]

  tab.resize(360, 740)
  expect not tab.overflows_horizontally(css("html"))
  expect not tab.overflows_horizontally(css(".neighborhoods"))
}

test "picking a neighborhood highlights it, and follows its earliest pair" {
  tab = open_page()
  tab.click("Families")
  tab.click("Fidra neighborhood of Inga & Olaf")
  expect tab.texts(css(".pair h3")) == ["Inga & Olaf"]
  expect fidra_labels(tab) == ["plain", "highlighted"]
}

test "a pair's card says which neighborhood it's in, if any" {
  tab = open_page()
  drag(tab, "Watch", (26, 6), (26, 6))
  expect tab.texts(css(".neighborhood"))
    == ["In the Fidra neighborhood of Olive & Rolf, which has 3 nests."]
  drag(tab, "Watch", (5, 12), (5, 12))
  expect tab.has_text(css(".line"), "Fidra family") and tab.count(css(".neighborhood")) == 0
}

test "a spoiled site breaks up its neighborhood at once, and Undo brings it back" {
  var layout = Layout {}
  for row in [4, 7, 10] { _ = layout.add('A', kittiwake(15, row: row)) }

  cliff = Cliff.from_picture("{"....._#\n......#\n......#\n".repeat(3)}......#\n......#")
  tab = open_page(cliff: cliff, colony: json.encode(layout.colony_in(1)))
  tab.click("Families")
  expect neighborhoods(tab) == ["Foula kittiwake 3 Ailsa & Finlay"]
  drag(tab, "Rock", (5, 7), (5, 7))
  expect tab.is_visible("No family has three nests close together.")
  tab.click("Undo")
  expect neighborhoods(tab) == ["Foula kittiwake 3 Ailsa & Finlay"]
}
