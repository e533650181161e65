# Reviews

## 2027-01-08, at daac2fe

Three bugs, all of them false marks from the words of your own traits. Nothing was changed in the program.

### Bugs, worst first

Each starts from the samples. Under Traits, add a trait with no unit, such as Song. Open Confusing Flycatchers and take off Eastern Phoebe. Type the first value for Alder Flycatcher and the second for Willow, and save each.

In every case **the right answer is that the pair stays unresolved**, since SPEC.md calls a trait distinguishing only when the values don't overlap. **Instead the flag goes,** Marks says "1 of 1 pair told apart, with 1 mark", and the plate gives the trait as a mark. The only caution is Marks' usual remark that just the words are compared.

**1. Overlapping ranges are a mark if the unit is at both ends, or an end has a fraction.** README.md says "A range among those words overlaps any number that it covers".

| Alder | Willow | What the key says |
|-|-|-|
| `2 kHz-6 kHz` | `4 kHz-8 kHz` | Song: 2 khz-6 khz vs. 4 khz-8 khz |
| `3 mm to 5 mm` | `4 mm` | Song: 3 mm to 5 mm vs. 4 mm |
| `10%-30%` | `20%` | Song: 10%-30% vs. 20% |
| `1st-3rd year` | `2nd year` | Song: 1st-3rd year vs. 2nd year |
| `3-to-5 notes` | `4 notes` | Song: 3-to-5 notes vs. 4 notes |
| `2½-3½ s` | `3 s` | Song: 2½-3½ s vs. 3 s |
| `1/2-1 s` | `0.75 s` | Song: 1/2-1 s vs. 0.75 s |

`2-6 kHz` against `4-8 kHz` is rightly unresolved.

**2. A number with a thousands comma is printed as other numbers, and told from itself.** README.md does say that a comma starts another form. But it also says that a number is one word and that a range overlaps what it covers, and no owner would want 1,000 told from 1000, or published as "1 or 000".

| Alder | Willow | What the key says |
|-|-|-|
| `1,000 m` | `1000 m` | Song: 1 or 000 m vs. 1000 m |
| `500-1,500 m` | `800 m` | Song: 500-1 or 500 m vs. 800 m |

`500-1500 m` against `800 m` is rightly unresolved.

**3. `no eye ring or eyebrow` is told from `no eyebrow`.** Neither bird has an eyebrow, and README.md says "Alternatives may share words". The callouts are "Song: no eye ring or eyebrow, unlike B" and "Song: no eyebrow, unlike A". `no rump patch or bars` against `no bars` does the same, while `no crest or eyebrow` against `no eyebrow` is rightly unresolved.

### For the owner to decide

Each of these was seen, and may be deliberate.
- **Should other ways of saying "unknown" count as known?** `not yet known` and `unrecorded` do, so the key says "Song: not yet known vs. fitz-bew". The list that README.md points to has "not known" and "not yet recorded".
- **Is it enough that only words are compared?** As README.md warns, `over 3` is told from `4`, `May–July` from `June`, and `4mm` from `4`. So is `white patches` from `white patch`.
- **Should your own words be printed as they were typed?** The song `quick, three beers` is printed as "quick or three beers", and `kHz` as "khz".
- **Should a measurement take a decimal comma?** `3,4` in a trait measured in eggs is saved as 3.4 without a word, and is then told from 4. In a trait of words, the same comma means "or".
- **Should Marks tick an Always trait that's nowhere on the plate?** On Shorebirds of the Mudflats, set Bill shape to Always and take off Whimbrel. Marks ticks Bill shape and says "with 2 marks", but the plate shows only leg color. Only the comparison table shows a mark that separates no pair.
- **Is a cut row acceptable on sideways paper?** With six birds and every trait set to Always, a row of silhouettes is cut between sheets of sideways Letter, as README.md says. Upright Letter and A4 were fine.

### Tried, with no fault found

All of it was on the built site in Chromium, the only browser here.
- The proved rules, against a separate model, on 200 random plates from 500 species with plumages, in both layouts and with the key on and off. The counts of pairs and of fewest marks, the flags and the entries at the foot all agreed, and nothing ran off a plate's sides.
- A hard search, of 30 traits that each separate one pair of six birds. A keystroke took about 0.25 s.
- Two tabs editing at once, Undo and Redo, Ctrl+Z inside a form, deleting a plumage that's on a plate, deleting every plate, and dragging blocks with the mouse.
- Typing a word and then saving, changing plumage or adding one, with no Enter. Odd and huge measurements.
- Backups that are empty, cut short, not a guide or start with a byte order mark, and one restored many times. Saved work that's cut short, and full storage.
- Markup and control characters in an SVG's title, a PNG and a printout without the key, and messages in a printout. Save species and Cancel just after a restore, at four window sizes.
