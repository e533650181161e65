// The plate's text styles, and how text is broken into lines. Widths are worked out here rather
// than measured, so that the screen and every export break lines in the same places.

pub table Style | size: F64 | is_serif: Bool | is_bold: Bool | is_italic: Bool {
  title         | 28.0      | true           | false         | false
  heading       | 10.0      | false          | true          | false
  bird_name     | 14.0      | true           | true          | false
  latin         | 11.5      | true           | false         | true
  prose         | 13.0      | true           | false         | false
  strong        | 11.5      | false          | true          | false
  plain         | 11.5      | false          | false         | false
  small         | 10.0      | false          | false         | false
}

pub fn Style.line_height(self) -> F64 { @size * 1.28 }

pub fn Style.family(self) -> Literal {
  if @is_serif { "Georgia, Liberation Serif, serif" } else { "Helvetica, Arial, sans-serif" }
}

pub fn Style.weight(self) -> Int {
  if @is_bold { 700 } else { 400 }
}

pub fn Style.slant(self) -> Literal {
  if @is_italic { "italic" } else { "normal" }
}

// A little more than the width of a character in Helvetica, as a share of its size.
table advance(character: Char) -> F64 {
  'i' or 'j' or 'l' or '\''       => 0.25
  ' ' or '.' or ',' or ':' or 'f' or 't' or 'I' => 0.29
  'r' or '-' or '(' or ')'        => 0.35
  'm' or 'M' or 'W' or '@' or '%' => 0.92
  'w' or 'A'..='Z'                => 0.73
  '!'..='~' or '–'                => 0.56
  'à'..='ÿ'                       => 0.6
  else                            => 1.0
}

pub fn Style.width(self, text: Str) -> F64 {
  var width = 0.0
  for character in text.chars { width += advance(character) }

  boldness = if not @is_bold { 1.0 } else if @is_serif { 1.14 } else { 1.07 }
  width * @size * boldness
}

// Breaks at spaces, and inside a word only if it's too long for a line of its own.
pub fn Style.wrap(self, text: Str, room: F64) -> List<Text> {
  var lines = List<Text>(), line = ""
  for word in text.words() {
    if not line.is_empty() {
      if @width("{line} {word}") <= room {
        line.add(" ")
      } else {
        lines.push(replace(edit line, ""))
      }
    }

    for character in word.chars {
      if not line.is_empty() and @width("{line}{character}") > room {
        lines.push(replace(edit line, ""))
      }

      line.push_char(character)
    }
  }

  if not line.is_empty() { lines.push(line) }
  lines
}

expect Style.plain.wrap("black or yellow legs", 80.0) == ["black or yellow", "legs"]
expect Style.plain.wrap("  ", 80.0) == []

test "every line fits, and no letter is lost" (text: Text) {
  lines = Style.plain.wrap(text, 40.0)
  expect lines.all(line => Style.plain.width(line) <= 40.0)
  expect lines.join("").replace(" ", "") == text.words().list().join("")
}
