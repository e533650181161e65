import test_tabs { css, open_tab, role }
import ../helpers { ducks, open_guide }

with test_tabs

test "a search by scientific name finds a species' row" {
  tab = open_tab("/")
  tab.click(role(:tab, "Species"))
  tab.type(css("input[type=search]"), "alnorum")
  expect tab.texts(css("tbody strong")) == ["Alder Flycatcher"]
  expect tab.texts(css("tbody tr > :not(:first-child)"))
    == ["Flycatcher", "13–17 cm", "May–Sep", "16 of 17", "1"]
}

test "lengths sort as numbers, and a species added here goes on no plate" {
  tab = open_tab("/")
  tab.click(role(:tab, "Species"))
  tab.click("New species")
  tab.type(css("dialog input[autofocus]"), "Kinglet")
  tab.type("Length (cm)", "9")
  tab.click("Save species")
  tab.click(role(:button, "Length"))
  names = tab.texts(css("tbody strong"))
  expect names.first() == "Kinglet" and names.last() == "Great Egret"
  expect tab.texts(css("tbody tr:first-child > :last-child")) == ["0"]
}

test "a species has one row, which names its plumages if it has several, and covers them all" {
  var book = ducks()
  book.show_plumages(1, 1)
  tab = open_guide(book)
  tab.click(role(:tab, "Species"))
  expect tab.texts(css("tbody strong")) == ["Garganey", "Teal"]
  expect tab.texts(css("tbody .plumages")) == ["male · female"]
  tab.type(css("input[type=search]"), "female")
  expect tab.texts(css("tbody tr > :not(:first-child)"))
    == ["Duck", "30–38 cm", "not recorded", "3 of 17", "1"]
}
