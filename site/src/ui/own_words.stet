// The field for one of the author's own traits of words. It looks like a MultiSelect, which can't
// be used here because it cuts the text at each comma as that's typed.
import text_search
import widgets/combobox { Combobox }
import ../rules/entry { Entry, stray_or_problem }
import ../rules/traits { Trait }
import ../rules/words/spelling { tidy }
import ../rules/words/typing { WordEntry }
import ./store

// Offering the words that other species use keeps one thing from going by two names.
fn offered(trait: Trait, field: WordEntry) -> List<Text> {
  (head, last) = field.cut_at_last_form()
  typed = tidy(last)
  if typed.is_empty() and not head.is_empty() { return [] }
  var words = List<Text>()
  for word in Set.of(store.current.species.flat_map(bird => bird.words_used(trait.id))) {
    if text_search.contains(word, typed) and not field.entered.has(word) { words.push(word) }
  }

  words
}

pub view OwnWordsField(edit draft: Entry, trait: Trait, plumage_id: Int, shows_problem: Bool) {
  // "bog or" isn't a mistake while the rest is still being typed.
  var is_mid_phrase = false
  var has_left = false
  live id: HtmlName = "words-{trait.id}"
  live field = @draft.word_entry(trait.id, plumage_id)
  live problem = if shows_problem or not @is_mid_phrase {
    stray_or_problem(@field.forms())
  } else {
    none
  }

  fn change(make_change: pure fn(edit WordEntry)) {
    var changed = copy @field
    make_change(edit changed)
    @draft.set_word_entry(trait.id, changed, plumage_id)
  }

  fn type_text(text: Str) {
    @is_mid_phrase = @problem is none
    change(it => it.text = text)
  }

  fn enter() {
    @is_mid_phrase = false
    if @field.is_typing() { change(it => it.enter()) }
  }

  // New chips could move Save species from under the pointer, so they wait for the press to end.
  task enter_on_leaving {
    run while @has_left

    await Window.wait_for(["click", "keyup"])
    enter()
  }

  fn pick(word: Str) {
    type_text("{@field.cut_at_last_form().0} {word}")
    enter()
  }

  fn correct(form: Str) {
    change(it => it.correct(form))
    Window.focus(@id)
  }

  fn remove(form: Str) {
    change(it => it.remove(form))
    Window.focus(@id)
  }

  // A key that the list of suggestions has used doesn't come here.
  fn press(key: KeyEvent) {
    if not key.in_text_field { return }
    match key.key {
      "Enter" if @field.is_typing() => enter()
      "Escape" if @field.correcting is not none => change(it => it.drop_text())
      "Backspace" if not @field.is_typing() and not key.repeat =>
        correct(copy (@field.entered.last() else return))
      else => return
    }

    key.prevent_default()
    key.stop_propagation()
  }

  // The browser would run the lines of a pasted list together.
  fn paste(pasted: TextEvent) {
    if not pasted.text.has('\n') and not pasted.text.has('\t') { return }
    pasted.prevent_default()
    text = copy @field.text
    (start, end) = pasted.selection else (text.size, text.size)
    before = text[..start] + pasted.text.replace("\t", "\n").lines().join("; ")
    type_text(before + text[end..])
    Window.place_caret(@id, before)
  }

  <span class="caption" aria-hidden="true">{trait.label}</span>
  <div
    class="multi-select own-words"
    class.is-typing={@field.is_typing()}
    on.keydown={press(event)}
  >
    // A press on a chip leaves the focus in the field, so that no chip moves before it's released.
    for form in @field.chips() {
      <span class="chip" on.mousedown={event.prevent_default()}>
        <button type="button" class="plain" aria-label="Correct: {form}" on.click={correct(form)}>
          {form}
        </button>
        <button type="button" class="plain" aria-label="Remove: {form}" on.click={remove(form)}>
          "×"
        </button>
      </span>
    }
    <Combobox
      id={@id}
      aria-label={trait.label}
      aria-invalid={@problem is not none}
      placeholder={if @field.entered.is_empty() { "Not recorded" } else { "" }}
      text={@field.text}
      options={offered(trait, @field)}
      no_options=""
      on.input={type_text(value)}
      on.pick={pick(value)}
      on.paste={paste(event)}
      on.focus={@has_left = false}
      on.blur={@has_left = true}
    >
      view row(word) { {word} }
    </Combobox>
  </div>
  if @problem is some(problem) { <small class="danger">{problem}</small> }
}
