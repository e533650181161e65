// The species that a new guide starts with. They're read from birds.txt as the page is built, so a
// slip in that file stops the build.
import ../rules/looks { Build, word_for }
import ../rules/plumage { Presence, Year }
import ../rules/species { OtherPlumage, Species }
import ../rules/traits { Standard }
import ../rules/values { Range, Tenths, Value }

const source: Str = embed "birds.txt"

pub const all: List<Species> = read_all()

pub fn named(name: Str) -> Species {
  all.first_where(bird => bird.name == name) else panic("no sample has this name")
}

fn read_all() -> List<Species> {
  entries = source.split_text("\n\n").list()
  List.filled_by(entries.size, index => read_species(index + 1, entries[index]))
}

// An entry's first line has the names, the build and a character for each month. A word such as
// "female:" starts a plumage, and the first of those is the main one.
fn read_species(id: Int, entry: Str) -> Species {
  (heading, some(body)) = entry.cut('\n') else panic("an entry has no traits")
  [name, latin, build, months] =
    heading.split_text(" | ").list() else panic("a heading is malformed")
  var bird = Species {
    id,
    name,
    latin,
    build: Build.from_name(build) else panic("a build is misspelled"),
    year: Year(months.bytes.map(presence_for)),
  }

  for position, setting in body.words().list() {
    if setting.strip_suffix(":") is some(plumage) {
      if position == 0 {
        bird.main_name = plumage
      } else {
        bird.other_plumages.push(OtherPlumage { id: bird.other_plumages.size + 1, name: plumage })
      }

      continue
    }

    (trait_name, some(text)) = setting.cut('=') else panic("a trait has no value")
    trait = Standard.from_name(trait_name) else panic("a trait is misspelled")
    edit values = if edit bird.other_plumages.last() is some(other) {
      other.own
    } else {
      bird.recorded
    }

    values[trait.name] = read_value(trait, text)
  }

  bird
}

table presence_for(character: u8) -> Presence {
  '#'  => :common
  '-'  => :scarce
  else => :absent
}

fn read_value(trait: Standard, text: Str) -> Value {
  if trait.as_trait().kind is :choice(choices) {
    words = text.split('/').list().map(name => word_for(name))
    if not words.all(word => choices.has(word)) { panic("a value is misspelled") }
    return :words(words)
  }

  ends = text.split('-').list().filter_map(end => end.to_int())
  :range(Range { low: Tenths(ends[0] * 10), high: Tenths(ends[1] * 10) })
}

test "an entry is read as it's written" {
  bird = named("Lesser Yellowlegs").main()
  expect bird.range(:length) == Range { low: 230, high: 270 }
  expect bird.value("face") == :words(["eye ring"])
  expect bird.year[1..4] == [Presence.absent, :scarce, :common]
}

test "the Mallard's female has values of her own, and follows the male in the rest" {
  plumages = named("Mallard").plumages()
  expect plumages.map(it => it.name) == ["male", "female"]
  expect plumages.map(it => it.words("crown_color").join("/")) == ["green", "brown"]
  expect plumages.map(it => it.words("leg_color").join("/")) == ["orange", "orange"]
}
