// Work that earlier releases saved.
import codec
import sha256 { sha256 }
import test_tabs { BrowserTab, css, open_tab, role }
import ../helpers {
  add_plumage, exported, pair_key, replace_word, restore_from, set_source, verdicts,
}
import ../samples/sample_guide { first_guide }

with test_tabs

// The last release without plumages saved this backup of its samples.
const old_backup: Str = embed "before_plumages.json"

// And the last without a switch for the key saved this one.
const before_key_switch: Str = embed "before_key_switch.json"

fn open_old_work(is_backup: Bool, saved: Str = old_backup) -> BrowserTab {
  tab = open_tab("/")
  if is_backup {
    restore_from(tab, saved)
    tab.click("Replace")
    expect tab.is_visible("Restored 21 species and 4 plates.")
  } else {
    tab.store(:unsent, "guide", saved)
    tab.reload()
  }

  tab
}

// Each digest is the start of the SHA-256 of the file that both of those releases exported.
test "each old plate exports the same SVG as it did" {
  set_time_limit(120s)
  (title, layout, digest) = each(
    ("Shorebirds of the Mudflats", "Print", "8c8053ebd7737560"),
    ("Shorebirds of the Mudflats", "Phone", "8cc9a70f89bfe0bc"),
    ("White Egrets", "Print", "af1860e0ac5205c8"),
    ("White Egrets", "Phone", "d58675a08178e8b3"),
    ("Hawks at the Feeder", "Print", "b64a36b1bb448bc2"),
    ("Hawks at the Feeder", "Phone", "dea88e0a91d95251"),
    ("Confusing Flycatchers", "Print", "f5afbb5598caffbc"),
    ("Confusing Flycatchers", "Phone", "ee7360032faee806"),
  )
  tab = open_old_work(is_backup: true, saved: each(old_backup, before_key_switch))
  tab.type("Open a plate", title)
  expect tab.is_checked("Show the key")
  expect codec.hex(sha256(exported(tab, "{layout} drawing (SVG)").body))[..16] == digest
}

test "the old Mallard keeps its name, in a backup and in the browser" {
  set_time_limit(120s)
  tab = open_old_work(is_backup: each(true, false))
  tab.click(role(:tab, "Species"))
  expect tab.is_visible("Edit Mallard, male")
}

test "every plate that an earlier release saved in the browser shows its key" {
  set_time_limit(120s)
  tab = open_old_work(is_backup: false, saved: each(old_backup, before_key_switch))
  expect not tab.is_visible(css("main .alert"))
  for old_plate in first_guide.plates {
    tab.type("Open a plate", old_plate.title)
    expect tab.is_checked("Show the key") and pair_key(tab)[0] == "TELLING THEM APART"
  }
}

test "a bird on an old plate is a whole species, so a new plumage counts there" {
  set_time_limit(120s)
  tab = open_old_work(is_backup: true)
  tab.type("Open a plate", "White Egrets")
  tab.click("Edit Snowy Egret")
  add_plumage(tab, "juvenile")
  set_source(tab, "juvenile", "Bill color", "Its own")
  replace_word(tab, "Bill color", none, "yellow")
  tab.click("Save species")
  expect tab.texts(css(".candidates .is-shown div > *"))
    == ["Bill color", "0 of 3 pairs", "Bill length", "3 of 3 pairs"]
  expect verdicts(tab) == [
    "Bill length: 105–125 mm vs. 75–90 mm",
    "Bill length: 105–125 mm vs. 52–60 mm",
    "Bill length: 75–90 mm vs. 52–60 mm",
  ]
}
