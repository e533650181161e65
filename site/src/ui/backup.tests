import test_tabs { BrowserTab, css, open_tab, role, wait }
import ../helpers { restore_from, restored_elsewhere, title }
import ../samples/sample_guide { first_guide }

with test_tabs

test "a backup carries the guide to another browser, and restoring it can be undone" {
  tab = open_tab("/")
  tab.type("Title", "Waders")
  other = restored_elsewhere(tab)
  expect title(other) == "Waders" and other.is_visible("Restored 21 species and 4 plates.")
  other.click("Undo")
  expect title(other) == "Shorebirds of the Mudflats"
}

test "some other file changes nothing" {
  tab = open_tab("/")
  restore_from(tab, `{"recipes": []}`)
  expect tab.is_visible("That file couldn't be read as a backup, so nothing was changed.")
  expect tab.is_disabled("Undo") and not tab.is_visible("Replace")
}

test "the author is told if what was saved can't be read" {
  tab = open_tab("/")
  tab.store(:unsent, "guide", "damaged")
  tab.reload()
  expect tab.has_text(css("main .alert"), "couldn't be read")
}

test "work that couldn't be read can still be saved to a file, even after more changes" {
  tab = open_tab("/")
  tab.click("Backup")
  expect tab.is_visible("Save a backup") and not tab.is_visible("Save the unreadable work")
  tab.store(:unsent, "guide", "damaged")
  tab.reload()
  if each(false, true) { tab.click("Take off Willet") }
  if each(false, true) { tab.reload() }
  tab.click("Backup")
  tab.click("Save the unreadable work")
  expect tab.downloads()[0].text() == "damaged"
}

const old_backup = Guide { ..first_guide, species: first_guide.species[..2], plates: [] }

test "choosing an old backup and then reloading doesn't lose the work" {
  tab = open_tab("/")
  tab.type("Title", "Waders")
  restore_from(tab, json.encode(old_backup))
  tab.reload()
  expect title(tab) == "Waders"
}

fn species_count(tab: BrowserTab) -> Int {
  tab.click(role(:tab, "Species"))
  tab.count(css(".species-name"))
}

test "the question counts both guides, and offers to cancel, save a backup or replace" {
  set_time_limit(120s)
  question = "You have 21 species and 4 plates here. The file has 2 species and 0 plates."
  tab = open_tab("/")
  restore_from(tab, json.encode(old_backup))
  expect tab.is_visible(question)
  if each(true, false) { tab.click("Cancel") } else { tab.press("escape") }
  expect not tab.is_visible(question)
  if each(true, false) { tab.reload() }
  expect tab.count(css("select[aria-label='Open a plate'] option")) == 4
  expect species_count(tab) == 21

  restore_from(tab, json.encode(old_backup))
  tab.click("Save a backup first")
  expect read_guide(tab.downloads()[0].text()) == first_guide and tab.is_visible(question)
  tab.click("Replace")
  expect not tab.is_visible("Replace") and species_count(tab) == 2
  tab.click("Undo")
  expect species_count(tab) == 21
}

test "the question and its backup keep up with work in another tab" {
  (first, second) = (open_tab("/"), open_tab("/"))
  restore_from(first, json.encode(old_backup))
  second.click("New plate")
  expect first.has_text(css("dialog"), "You have 21 species and 5 plates here.")
  first.click("Save a backup first")
  expect read_guide(first.downloads()[0].text())?.plates.size == 5
}

type Response = cancel | escape | enter | save_first | reload | click_outside

fn respond(tab: BrowserTab, response: Response) {
  match response {
    :cancel => tab.click("Cancel")
    :escape => tab.press("escape")
    :enter => tab.press("enter")
    :save_first => tab.click("Save a backup first")
    :reload => tab.reload()
    :click_outside => tab.fire_event(css("dialog"), "click")
  }
}

test "whatever the backup, nothing but Replace changes what's saved" {
  set_time_limit(180s)
  work = Guide { ..first_guide, species: first_guide.species[2..5], plates: [] }
  tab = open_tab("/")
  tab.store(:unsent, "guide", json.encode(work))

  // A backup that's larger than the work, or just as large, can still lose some of it.
  species = each([], first_guide.species[..3], first_guide.species[..])
  restore_from(tab, json.encode(Guide { ..work, species }))
  expect tab.stored(:unsent, "guide") == json.encode(work)
  respond(tab, each(Response.all))
  wait(1m)
  expect tab.stored(:unsent, "guide") == json.encode(work) and tab.is_disabled("Undo")
}

// Asking for a box moves a test to Chromium, since the simulated browser will click a covered
// button.
fn expect_clear_buttons(tab: BrowserTab, messages: Int) {
  expect tab.count(css(".toast")) == messages
  for label in ["Save species", "Cancel"] {
    button = tab.bounding_box(label)
    expect not tab.bounding_box(css(".toasts")).overlaps(button)
  }
}

test "the message about a restored backup doesn't cover the buttons of a species' form" {
  set_time_limit(120s)
  tab = open_tab("/")
  (width, height) = each((1280, 800), (1920, 1200), (360, 740), (740, 360))
  tab.resize(width, height)
  restore_from(tab, json.encode(first_guide))
  tab.click("Replace")
  tab.click("Edit Willet")
  expect tab.is_visible("Restored 21 species and 4 plates.")
  expect_clear_buttons(tab, 1)
  expect not tab.bounding_box(css(".toasts")).overlaps(tab.bounding_box("Add plumage"))
  tab.click(each("Save species", "Cancel"))
  expect not tab.is_visible("Save species") and tab.is_visible("Restored 21 species and 4 plates.")
}

test "nor does a pile of messages, in a low window" {
  set_time_limit(120s)
  tab = open_tab("/")
  tab.resize(740, 360)
  for _ in 0..5 { restore_from(tab, "not a backup") }

  tab.focus("Edit Willet")
  tab.press("enter")
  expect_clear_buttons(tab, 5)
  tab.click("Cancel")
  expect not tab.is_visible("Save species")
}
