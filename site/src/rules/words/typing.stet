// The field of one of the author's own traits of words: the forms that have been entered, and the
// text that's being typed. That's left whole until it's entered, since what a comma means depends
// on what comes after it.
import ./splitting { is_stray_or, split_own_words }

// While the text is `correcting` one of the entered forms, it takes that one's place.
pub data WordEntry { entered: List<Text>, text: Text = "", correcting: Text? = none }

// What's recorded, whether or not the text has been entered yet.
pub fn WordEntry.forms(self) -> List<Text> {
  at = @entered.find_where(form => form == @correcting) else @entered.size
  split_own_words(@chips()[..at] + [@text] + @chips()[at..])
}

pub fn WordEntry.chips(self) -> List<Text> { @entered.filter(form => form != @correcting) }

pub fn WordEntry.is_typing(self) -> Bool { not @text.is_empty() or @correcting is not none }

fn WordEntry.is_refused(self) -> Bool { @forms().any(form => is_stray_or(form)) }

// Text that's refused stays as it is, to be mended.
pub fn WordEntry.enter(edit self) {
  if not @is_refused() { self = WordEntry { entered: @forms() } }
}

pub fn WordEntry.remove(edit self, form: Str) { @entered.retain(other => other != form) }

// Does nothing while the field holds text that's refused, which this would replace.
pub fn WordEntry.correct(edit self, form: Str) {
  @enter()
  if not @is_typing() and @entered.has(form) { (@text, @correcting) = (form, form) }
}

pub fn WordEntry.drop_text(edit self) { (@text, @correcting) = ("", none) }

// The text up to its last comma or semicolon, and the form that's being typed after that. A comma
// needs a space after it here, since "1,0" may be the start of "1,000".
pub fn WordEntry.cut_at_last_form(self) -> (Str, Str) {
  start = @text.replace(", ", "; ").find_last(';').map(at => at + 1) else 0
  (@text[..start], @text[start..])
}

expect WordEntry { entered: [], text: "pip, 1,0" }.cut_at_last_form() == ("pip,", " 1,0")
