// Shows which marks were picked, and lets the author overrule that.
import icons { Icon }
import ../rules/advice
import ../rules/comparison { Pair }
import ../rules/plate { Plate, Usage }
import ../rules/study { Study }
import ../rules/traits { Trait }
import ./species_form
import ./store

pub view MarksPanel(open: Plate, study: Study) {
  live unresolved = study.pairs.filter(pair => pair.is_unresolved())

  // A trait that's been overruled stays in the list, so that it can be set back.
  live candidates = store.current.traits()
    .filter(trait => advice.count_separated(study, trait) > 0 or open.usage(trait.id) != :auto)

  <section class="stack">
    <h2>"Marks"</h2>
    <p
      role="status"
      class="verdict"
      class.is-complete={@unresolved.is_empty() and not study.pairs.is_empty()}
    >
      {advice.summary(study)}
    </p>
    for pair in @unresolved key (pair.first, pair.second) {
      <Unresolved study={study} pair={pair}/>
    }
    if not @candidates.is_empty() {
      <p class="muted">
        "The fewest traits that do the job are ticked. Overrule any that's too hard to see."
      </p>
      <ul class="candidates" tabindex="-1">
        for trait in @candidates {
          <Candidate trait={trait} usage={open.usage(trait.id)} study={study}/>
        }
      </ul>
    }
  </section>
}

view Unresolved(study: Study, pair: Pair) {
  (a, b) = (study.birds[pair.first], study.birds[pair.second])

  <div class="unresolved">
    <strong>"{a.name} vs. {b.name} is unresolved."</strong>
    <p>{advice.remedy(study, pair, store.current.traits())}</p>
    <button class="link" on.click={species_form.open(a.id)}>"Open {a.name}"</button>
    <button class="link" on.click={species_form.open(b.id)}>"Open {b.name}"</button>
  </div>
}

view Candidate(trait: Trait, usage: Usage, study: Study) {
  live is_shown = study.marks.has(trait)

  fn choose(id: Str, chosen: Usage) { store.change_plate(it => it.set_usage(id, chosen)) }

  <li class.is-shown={@is_shown}>
    <span class="tick">
      if @is_shown {
        <Icon name={icons.check}/><span class="sr-only">"On the plate"</span>
      }
    </span>
    <div>
      <span class="name">{trait.label}</span>
      <small class="muted">
        "{advice.count_separated(study, trait)} of {study.pairs.size.with_noun("pair", "pairs")}"
      </small>
      if trait.kind == :free_words {
        <small class="remark muted">
          "Only its words are compared, so check that they mean different things."
        </small>
      }
    </div>
    <select aria-label="Use {trait.label}" value={usage} on.change={choose(trait.id, value)}>
      for choice in Usage.all { <option value={choice.name}>{choice.label}</option> }
    </select>
  </li>
}
