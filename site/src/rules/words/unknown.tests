import ../../helpers { singing }
import ../traits
import ../values { Value, are_apart }

fn song(typed: Text) -> Value { singing(typed).value("own-1") }

test "a value that's typed as unknown never counts" {
  typed = each("Unknown", "not recorded", "N/A", "?", "buzz or unknown")
  expect not are_apart(song(typed), song("trill"))
}

test "nor does one that says so with any punctuation, or among other words" {
  words = each(words_for_unknown + ["NA", "n.a", "dont know", "not yet recorded", "no data", "TBD"])
  restyled = each(words, words.replace("'", "’").replace(" ", "-").replace("-", "—"))
  (before, after) =
    each(("", "."), ("", "??"), ("(", ")"), ("“", "”"), ("", "…"), ("buzz or ", "!"))
  expect not song("{before}{restyled}{after}").is_known()
}

expect not song("3 notes/unknown").is_known() and not song("not sure yet").is_known()

test "a value that only looks like an unknown one still counts" {
  expect song(each("na na na", "none", "no song", "not streaked", "sure-sure", "0", "↑")).is_known()
}

expect are_apart(song("buzz"), song("trill"))
expect song("buzz or unknown") == :words(["buzz", "unknown"])

test "no built-in choice is taken for an unknown" {
  :choice(choices) = each(traits.standard).kind else return
  expect not choices.any(choice => makes_unknown(choice))
}
