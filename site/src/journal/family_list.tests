import test_tabs { css }
import ../visitor { families, open_page }

with test_tabs

test "the families are listed by their nests, or by name once that heading is clicked" {
  tab = open_page()
  tab.click("Families")
  expect families(tab)[..3] == ["Foula guillemot 11", "Fidra kittiwake 11", "Sula guillemot 9"]
  tab.click(css(".families th button", showing: "Family"))
  names = tab.texts(css(".families td:first-child"))
  expect names.size == 16 and names == names.sorted()
  expect names[..3] + names[13..] == ["Boreray", "Canna", "Fidra", "Staffa", "Sula", "Unst"]
}
