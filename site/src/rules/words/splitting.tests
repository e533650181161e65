import json
import ../entry { Entry }
import ../guide { Guide, unsaved_id }
import ../loading { read_guide }
import ../plumage { main_id }
import ../species { Species }

test "forms that have been split stay as they are" (words: List<Text>) {
  expect split_own_words(split_own_words(words)) == split_own_words(words)
}

expect split_own_words(["dry trill,", "trill,"]) == ["dry trill", "trill"]
expect split_own_words([" Dry  Trill", "dry trill", " "]) == ["dry trill"]
expect split_own_words(["dry\u{a0}trill", "dry trill\u{200b}"]) == ["dry trill"]

expect split_own_words(["Grey", "gray", "pale blue-grey", "greylag"])
  == ["gray", "pale blue-gray", "greylag"]

test "alternatives are separate forms, however they're joined" {
  typed = each(
    "bog or thicket",
    "Bog  OR Thicket",
    "bog, thicket",
    "bog;thicket",
    "bog, or thicket",
    "bog/thicket",
    "bog / thicket",
    "bog and/or thicket",
    "either bog or thicket",
    "bog (or thicket)",
    "bog\u{a0}or\u{a0}thicket",
    "bog or thicket or bog",
  )
  expect split_own_words([typed]) == ["bog", "thicket"]
}

test "a form that offers no choice is kept whole" {
  typed = each("moor orchard", "black and white", "5 notes/sec", "trill (fast)", "tee-or-ee")
  expect split_own_words([typed]) == [typed]
}

test "however they were joined, forms have nothing left to split" {
  pieces = ["a", "1", " or ", "or", "/", ",", "(", " ", "either "]
  forms = split_own_words(["{each(pieces)}{each(pieces)}{each(pieces)} b"])
  expect split_own_words(forms) == forms
}

test "an or that joins nothing is found, however it's punctuated" {
  typed =
    each("WA, OR.", "WA (OR)", "coast (OR, WA)", "WA or OR", "(or bog)", "bog and/or", "OR ID")
  expect split_own_words([typed]).any(form => is_stray_or(form))
}

expect not split_own_words(["moor, tee-or, OR-WA border or ?"]).any(form => is_stray_or(form))
expect split_own_words(["bog", "or thicket"]) == ["bog", "thicket"]
expect split_own_words(["either bog, marsh or thicket"]) == ["bog", "marsh", "thicket"]
expect split_own_words(["either side", "plain"]) == ["either side", "plain"]

test "an or is cut out wherever it stands, and is stray unless it has a word on each side" {
  (bog, fen) = (Piece.form("bog"), Piece.form("fen"))
  expect pieces_in(["bog and/or fen"]) == [bog, :joining_or, fen]
  expect pieces_in(["bog", "or fen"]) == [bog, :joining_or, fen]
  expect pieces_in(["bog/or fen"]) == [bog, :joining_or, fen]
  expect pieces_in(["or bog"]) == [Piece.stray_or, bog]
  expect pieces_in(["bog/or/fen"]) == [bog, :stray_or, fen]
}

expect split_own_words(["either 3/or 4, 5"]) == ["3/or 4", "5"]

test "either and or only join a built-in trait's choices, which its field splits at commas" {
  var entry = Entry(Species { id: 1, name: "Wren" })
  entry.set_words("leg_color", ["Either black", "red", "or blue or"], main_id)
  expect entry.words("leg_color", main_id) == ["black", "red", "blue"]
}

// Types a song and saves it. Returns the forms that a reload then finds, or none if it's refused.
fn reloaded_song(typed: Text) -> List<Text>? {
  var book = Guide { species: [], plates: [], own_traits: [], last_id: 0 }
  book.add_trait("Song", :free_words, none)
  var draft = Entry(Species { id: unsaved_id, name: "Wren" })
  draft.set_words("own-1", [typed], main_id)
  book.save_species(try draft.finish([], book.traits()), none)
  expect read_guide(json.encode(book)) == book
  book.species[0].main().words("own-1")
}

// A word, and what's typed after it.
data Typed { word: Text, gap: Text }

fn sentences(size: Int) -> List<List<Typed>> {
  words = ["either", "or", "word{Char(u8(96 + size))}"]
  if size == 1 { return words.map(word => [Typed { word, gap: "" }]) }
  starts = words.flat_map(word => [" ", ", ", ";", "/"].map(gap => Typed { word, gap }))
  sentences(size - 1).flat_map(rest => starts.map(start => [start] + rest))
}

// What README.md says becomes of these words.
fn expected_forms(sentence: [Typed]) -> List<Text>? {
  has_or = sentence.any(it => it.word == "or")
  var forms = List<Text>(), form = List<Text>()
  for at, typed in sentence {
    if typed.word == "or" {
      if at == 0 or typed.gap != " " or sentence[at + 1].word == "or" { return none }
    } else if not (at == 0 and typed.word == "either" and has_or) {
      form.push(typed.word)
    }

    if (typed.word == "or" or typed.gap != " ") and not form.is_empty() {
      if not forms.has(form.join(" ")) { forms.push(form.join(" ")) }
      form.clear()
    }
  }

  forms
}

test "each word that's typed is there after a reload, or else the species isn't saved" {
  set_time_limit(120s)
  for sentence in sentences(each(1..=4)) {
    typed = sentence.map(it => it.word + it.gap).join("")
    expect (typed, reloaded_song(typed.upper_ascii())) == (typed, expected_forms(sentence))
  }
}

test "a comma cuts digits in two unless it has one before it and just three after it" {
  groups = ["7", "12", "345", "6789", " 500", "250 m", "125.5", "x"]
  typed = [each(groups), each(groups), each(groups)]
  var forms = [typed[0].trim()].map(it => Text(it))
  for at in 1..3 {
    joins = typed[at] is "345" | "250 m" | "125.5" and typed[at - 1] is not "250 m" | "x"
    if joins { forms[forms.size - 1].add(",{typed[at]}") } else { forms.push(typed[at].trim()) }
  }

  expect reloaded_song(typed.join(",")).map(it => Set.of(it)) == Set.of(forms)
}
