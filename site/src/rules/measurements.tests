import json
import ./bird { separates }
import ./entry { Entry }
import ./guide { Guide, unsaved_id }
import ./loading { read_guide }
import ./plumage { main_id }
import ./species { Species }

test "a measurement can be written in the usual ways" {
  expect read_range(each("14.5-18", " 14,5 – 18 ", "14.5 to 18.0")) == Range { low: 145, high: 180 }
  expect read_range("7") == Range { low: 70, high: 70 }
}

test "what isn't plainly a measurement is refused" {
  expect read_range(
    each("", "-3", "18-14", "14-", "1,200", "1.25", "1-2-3", "6 in", "9999999999999999999")
  ) fails _
}

expect read_range("999999.9").high == values.max_tenths
expect read_range("1000000") fails BadMeasurement.too_large

test "a range reads back as it's shown" (range: Range) { expect read_range(range.text()) == range }

// These are plain numbers, so that the test doesn't depend on what a Range can hold.
type Reading = Int where 0 <= it <= 9_999_999
data Measured { from: Reading, to: Reading } where from <= to

fn Measured.text(self) -> Text { "{@from / 10}.{@from % 10}-{@to / 10}.{@to % 10}" }

test "an own measurement is kept as it's typed, and only a blank is unknown" (
  first: Measured?,
  second: Measured?,
) {
  var book = Guide { species: [], plates: [], own_traits: [], last_id: 0 }
  book.add_trait("Eye ring width", :measure("mm"), none)
  width = copy book.own_traits[0]
  for (name, measured) in [("Alder", first), ("Willow", second)] {
    var draft = Entry(Species { id: unsaved_id, name })
    draft.set_text(width.id, each("0", "5"), main_id)
    draft.set_text(width.id, measured?.text() else " ", main_id)
    book.save_species(draft.finish([], book.traits()) else panic("it was refused"), none)
  }

  birds = read_guide(json.encode(book))?.species else panic("the guide can't be read")
  for at, measured in [first, second] {
    value = birds[at].main().value(width.id)
    expect value.is_known() == (measured is not none)
    if measured is some(it) {
      expect value is :range(range) and range.low == it.from and range.high == it.to
    }
  }

  is_apart = (first, second) is (some(a), some(b)) and (a.to < b.from or b.to < a.from)
  expect separates(width, birds[0].whole(), birds[1].whole()) == is_apart
}
