import random
import ./species { Species }
import ./traits { Kind }
import ./values { Value }

// A bird is written as a word for each trait. Each letter is a form that the trait takes in that
// bird, and "?" is unknown.
fn birds_from(rows: [Text]) -> List<Bird> {
  List.filled_by(rows.size, id => {
    var bird = Species { id, name: rows[id] }
    for column, forms in rows[id].words().list() {
      if forms != "?" {
        bird.recorded["{column}"] =
          Value.words(List.filled_by(forms.size, at => "{forms[at..at + 1]}"))
      }
    }

    bird.whole()
  })
}

fn numbered_traits(count: Size) -> List<Trait> {
  List.filled_by(count, at => Trait { id: "{at}", label: "{at}", kind: :free_words, part: none })
}

fn marks_for(rows: [Text], pinned: [Text] = []) -> Text {
  choose_marks(birds_from(rows), numbered_traits(3), pinned).map(mark => mark.id).join(" ")
}

test "one trait that does it all is preferred to two that come earlier" {
  expect marks_for(["a a a", "a b b", "b b c"]) == "2"
}

test "a pinned trait is kept, and only what it leaves unsettled is added" {
  expect marks_for(["a a a", "a b b", "b b c"], pinned: ["0"]) == "0 1"
}

test "no birds, one bird and twins need no marks" {
  expect marks_for([]) == ""
  expect marks_for(["a b c"]) == ""
  expect marks_for(["a b c", "a b c"]) == ""
}

test "a bird that varies or is unknown isn't told from its neighbors" {
  birds = birds_from(["a", "ab", "b", "?"])
  marks = numbered_traits(1)
  settled = pairs_of(birds, marks).filter(pair => not pair.is_unresolved())
  expect settled.map(pair => (pair.first, pair.second)) == [(0, 2)]
  expect callouts_of(birds[0], birds, marks) == [Callout { trait: marks[0], unlike: [2] }]
  expect callouts_of(birds[1], birds, marks) == []
  expect callouts_of(birds[3], birds, marks) == []
}

// The model works on the written rows, and shares no code with the rules.
fn count_settled(rows: [Text], columns: [Int]) -> Int {
  var count = 0
  for at, row in rows {
    for earlier in rows[..at] {
      (a, b) = (row.words().list(), earlier.words().list())
      differs =
        columns.any(c => a[c] != "?" and b[c] != "?" and not a[c].bytes.any(x => b[c].bytes.has(x)))
      if differs { count += 1 }
    }
  }

  count
}

test "no shorter set of traits settles as many pairs" (seed: u32) {
  var rng = random.new(seed)
  forms = ["a", "a", "b", "c", "ab", "bc", "?"]
  rows = List.filled_by(1 + rng.below(max_birds), _ => {
    List.filled_by(6, _ => "{forms[rng.below(forms.size)]}").join(" ")
  })

  marks = choose_marks(birds_from(rows), numbered_traits(6), [])
  all_columns: List<Int> = [0, 1, 2, 3, 4, 5]
  most = count_settled(rows, all_columns)
  expect count_settled(rows, marks.filter_map(mark => mark.id.to_int())) == most
  for subset in 0..64 {
    columns = all_columns.filter(column => (subset >> column) & 1 == 1)
    if columns.size == marks.size - 1 { expect count_settled(rows, columns) < most }
  }
}

// A set is judged by its size, then by its measurements and seasons, then by how late its traits
// are.
fn rank(columns: [Int], kinds: [Kind]) -> (Int, Int, Int) {
  (columns.size, columns.count(column => kinds[column] is :measure(_) | :season), columns.sum())
}

test "no set as short has fewer measurements and seasons, or as few and earlier traits" {
  set_time_limit(120s)
  var rng = random.new(each(0..300))
  forms = ["a", "a", "b", "c", "ab", "?"]
  rows = List.filled_by(2 + rng.below(max_birds - 1), _ => {
    List.filled_by(7, _ => "{forms[rng.below(forms.size)]}").join(" ")
  })

  // The search never looks at what kind of value a trait has, so letters will do for all of them.
  all_kinds = [Kind.free_words, :choice([]), :measure("g"), :season]
  kinds = List.filled_by(7, _ => all_kinds[rng.below(all_kinds.size)])
  usable = List.filled_by(7, at => Trait { ..numbered_traits(7)[at], kind: kinds[at] })
  all_columns: List<Int> = [0, 1, 2, 3, 4, 5, 6]
  pinned = all_columns.filter(_ => rng.below(10) == 0)

  marks = choose_marks(birds_from(rows), usable, pinned.map(column => "{column}"))
  most = count_settled(rows, all_columns)
  var ranks = List<(Int, Int, Int)>()
  for subset in 0..128 {
    columns = all_columns.filter(column => (subset >> column) & 1 == 1)
    if pinned.all(it => columns.has(it)) and count_settled(rows, columns) == most {
      ranks.push(rank(columns, kinds))
    }
  }

  expect rank(marks.filter_map(mark => mark.id.to_int()), kinds) == ranks.min()
}
