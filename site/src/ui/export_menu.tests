import test_tabs { css, open_tab }
import ../helpers { exported, lines_in, open_sample, unresolved }

with test_tabs

test "the phone file says just what the phone layout shows, whichever layout is open" {
  tab = open_sample("Confusing Flycatchers")
  file = exported(tab, "Phone drawing (SVG)")
  expect file.name == "Confusing Flycatchers (phone).svg"
  expect file.text().contains(`viewBox="0 0 390`)
  tab.click("Phone layout")
  expect lines_in(file.text()) == tab.texts(css(".paper tspan"))
  expect lines_in(file.text()).last() == unresolved
}

test "a title can't put markup in a file" {
  tab = open_tab("/")
  tab.type("Title", "Gulls & <b>terns")
  expect lines_in(exported(tab, "Print drawing (SVG)").text())[0] == "Gulls &amp; &lt;b&gt;terns"
}

test "pictures have three pixels to a unit" {
  set_time_limit(120s)
  (choice, width) = each(("Phone picture (PNG)", 1170), ("Print picture (PNG)", 2304))
  picture = exported(open_tab("/"), choice).body
  expect picture[1..4] == "PNG".bytes
  expect picture.be32(16) == u32(width)
}

test "a printout has the plate in its print layout, and none of the controls" {
  tab = open_tab("/")
  tab.click("Phone layout")
  tab.click("Print")
  controls = ["Undo", "Export", "Title", "Remove Silhouettes", "Use Length"]
  expect controls.all(control => tab.is_visible(control))
  tab.set_printing(true)
  expect not controls.any(control => tab.is_visible(control))
  expect tab.is_visible(css(".paper-print .pair-key"))
}
