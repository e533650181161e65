# Reviews

## 2027-01-08, at daac2fe

Three bugs, all of them false marks from the words of your own traits. Nothing was changed in the program.

### Bugs, worst first

Each starts from the samples. Under Traits, add a trait with no unit, such as Song. Open Confusing Flycatchers and take off Eastern Phoebe. Type the first value for Alder Flycatcher and the second for Willow, and save each.

In every case **the right answer is that the pair stays unresolved**, since SPEC.md calls a trait distinguishing only when the values don't overlap. **Instead the flag goes,** Marks says "1 of 1 pair told apart, with 1 mark", and the plate gives the trait as a mark. The only caution is Marks' usual remark that just the words are compared.

**1. Overlapping ranges are a mark if the unit is at both ends, or an end has a fraction.** README.md says "A range among those words overlaps any number that it covers".

| Alder | Willow | What the key says |
|-|-|-|
| `2 kHz-6 kHz` | `4 kHz-8 kHz` | Song: 2 khz-6 khz vs. 4 khz-8 khz |
| `3 mm to 5 mm` | `4 mm` | Song: 3 mm to 5 mm vs. 4 mm |
| `10%-30%` | `20%` | Song: 10%-30% vs. 20% |
| `1st-3rd year` | `2nd year` | Song: 1st-3rd year vs. 2nd year |
| `3-to-5 notes` | `4 notes` | Song: 3-to-5 notes vs. 4 notes |
| `2½-3½ s` | `3 s` | Song: 2½-3½ s vs. 3 s |
| `1/2-1 s` | `0.75 s` | Song: 1/2-1 s vs. 0.75 s |

`2-6 kHz` against `4-8 kHz` is rightly unresolved.

**2. A number with a thousands comma is printed as other numbers, and told from itself.** README.md does say that a comma starts another form. But it also says that a number is one word and that a range overlaps what it covers, and no owner would want 1,000 told from 1000, or published as "1 or 000".

| Alder | Willow | What the key says |
|-|-|-|
| `1,000 m` | `1000 m` | Song: 1 or 000 m vs. 1000 m |
| `500-1,500 m` | `800 m` | Song: 500-1 or 500 m vs. 800 m |

`500-1500 m` against `800 m` is rightly unresolved.

**3. `no eye ring or eyebrow` is told from `no eyebrow`.** Neither bird has an eyebrow, and README.md says "Alternatives may share words". The callouts are "Song: no eye ring or eyebrow, unlike B" and "Song: no eyebrow, unlike A". `no rump patch or bars` against `no bars` does the same, while `no crest or eyebrow` against `no eyebrow` is rightly unresolved.

### For the owner to decide

Each of these was seen, and may be deliberate.
- **Should other ways of saying "unknown" count as known?** `not yet known` and `unrecorded` do, so the key says "Song: not yet known vs. fitz-bew". The list that README.md points to has "not known" and "not yet recorded".
- **Is it enough that only words are compared?** As README.md warns, `over 3` is told from `4`, `May–July` from `June`, and `4mm` from `4`. So is `white patches` from `white patch`.
- **Should your own words be printed as they were typed?** The song `quick, three beers` is printed as "quick or three beers", and `kHz` as "khz".
- **Should a measurement take a decimal comma?** `3,4` in a trait measured in eggs is saved as 3.4 without a word, and is then told from 4. In a trait of words, the same comma means "or".
- **Should Marks tick an Always trait that's nowhere on the plate?** On Shorebirds of the Mudflats, set Bill shape to Always and take off Whimbrel. Marks ticks Bill shape and says "with 2 marks", but the plate shows only leg color. Only the comparison table shows a mark that separates no pair.
- **Is a cut row acceptable on sideways paper?** With six birds and every trait set to Always, a row of silhouettes is cut between sheets of sideways Letter, as README.md says. Upright Letter and A4 were fine.

### Tried, with no fault found

All of it was on the built site in Chromium, the only browser here.
- The proved rules, against a separate model, on 200 random plates from 500 species with plumages, in both layouts and with the key on and off. The counts of pairs and of fewest marks, the flags and the entries at the foot all agreed, and nothing ran off a plate's sides.
- A hard search, of 30 traits that each separate one pair of six birds. A keystroke took about 0.25 s.
- Two tabs editing at once, Undo and Redo, Ctrl+Z inside a form, deleting a plumage that's on a plate, deleting every plate, and dragging blocks with the mouse.
- Typing a word and then saving, changing plumage or adding one, with no Enter. Odd and huge measurements.
- Backups that are empty, cut short, not a guide or start with a byte order mark, and one restored many times. Saved work that's cut short, and full storage.
- Markup and control characters in an SVG's title, a PNG and a printout without the key, and messages in a printout. Save species and Cancel just after a restore, at four window sizes.

## 2027-01-08, at 68174e9

A second look, at what the review above left. It found two more bugs. Nothing was changed in the program, so the three above are still open.

### Bugs, worst first

**1. "Either" and "OR" are dropped from your own words, which garbles a callout or makes a false mark.** Start from the samples, and add the traits Neck and Range, with no unit. Open Confusing Flycatchers and take off Eastern Phoebe. Type one row's values, press Enter after each, and save.

| Trait | Alder | Willow | What the key says |
|-|-|-|-|
| Neck | `white patch on either side` | `plain` | Neck: white patch on or side vs. plain |
| Range | `WA, OR, CA` | `OR, ID` | Range: wa or ca vs. id |

- **The first should read "white patch on either side".** It's one description, with none of the things that README.md says start another form. Instead it's saved as two forms, "white patch on" and "side", and the callout and the exported SVG say "Neck: white patch on or side".
- **The second should stay unresolved,** since both birds were entered as living in Oregon, and SPEC.md calls a trait distinguishing only when the values don't overlap. README.md does say that "or" starts another form, but here it's a whole value between commas. Instead Oregon is dropped from both records with no message, the flag goes, and Marks says "1 of 1 pair told apart, with 1 mark".

**2. A measurement is picked when as few shapes and colors would do.** From the samples, make a plate of Willet, Great Egret, Sharp-shinned Hawk, Cooper's Hawk and Alder Flycatcher.

- **The marks should be Tail shape and Cheek color.** README.md says "Among equally short sets of marks, shapes and colors are favored over measurements and seasons". Setting those two to Always gives "10 of 10 pairs told apart, with 2 marks".
- **Instead they're Bill shape and Length,** so the key tells the two hawks apart by "Length: 24–34 cm vs. 37–45 cm".

The marks are still true, and it's rare. Among the 20 samples that have one plumage, a separate model finds it on 32 of the 15,504 plates of five birds, on 211 of the 38,760 of six, and on none of three or four.

### For the owner to decide

Each of these was seen, and may be deliberate.
- **Should Undo stop at 200 steps?** Restore a backup and make 200 changes, and Undo can't bring back the work that was replaced. The question before a restore says that it can "until you reload", and README.md gives no limit either.
- **Should all of a note's typing be one step of Undo?** Add a paragraph to a note, look at Species, come back, and clear the field by mistake. Undo gives the note from before the paragraph, and Redo gives the empty one, so the paragraph is lost.
- **Should a measurement take a thousands comma?** A weight of `1,000` g is refused with "Use at most one decimal place", which doesn't say what to mend.
- **Should Add a bird overlook punctuation?** `sharp shinned`, `coopers` and `mallard female` each find nothing.
- **Does a window 320 pixels wide matter?** There, Backup is off the right edge until you scroll sideways. It fits at 360.

### Tried, with no fault found

All of it was on the built site in Chromium.
- 7,500 random actions across the three screens and the form, with odd text. Nothing panicked, and at each of 30 reloads the saved work came back the same.
- 120 random plates in both layouts. No text lay over other text or a bird, and no two birds overlapped. On 80 of them, callouts' poles were checked too, and none crossed any text.
- Six of the eight builds, by eye, with various bills, heads, faces, patterns and tails, and where their callouts point.
- A guide of 1,121 species, each new one with its own songs. A restore took about half a second, and a keystroke at most about 0.1 s.
- A tab that comes back by the Back button, or from being frozen, after another tab has made changes. Storage that's blocked, which the page reports.
- Escape pressed many times in a form with changes, and Back while it's open. Typing a word that's already chosen. Moving blocks by keyboard, and sorting and searching the list of species.
- Which sheet each part is printed on, for the samples and plates of four and six birds. A tooltip stays out of a printout.
- A PNG 61,419 pixels tall, and one that's too tall, which is refused with a message. Titles with slashes, dots or 200 accented letters, as file names.
