# Notes

## Rules that must always hold
1. A part is never called supported unless every load in it is covered by a sample that passed. So a sample with no result never makes it so, and nor does one whose label fits no load.
2. A sample speaks only for its own mix and its own run of loads, and never for more loads or more concrete than the project allows.
3. No load, cube or sample is counted twice.
4. An early test never stands in for the final one.
5. No sample passes when one of its final cubes is under the minimum and another is more than twice as strong.
6. If a sample fails, every load that it could have come from is in doubt, and so is every part that those loads went into, except where a decision closes the load in that part. So if the log has any load, some load is in doubt or closed, whatever the label says.
7. A smudged label never hides a weak group of consecutive results, except where it leaves a truck's lower result uncertain, so that its other one isn't spare. A missing cube never keeps a failed sample out of one, though it stands there by the cubes that it has.
8. Adding a spare result, or a late sample with no result, never takes a part out of doubt.
9. Nothing in the files is silently dropped: it's in the report, or the file is refused. So a later report never changes a cube that's been crushed, and a row that gives it another strength or age, or lists it as due again, is refused.
10. Cutting an accepted laboratory file's rows into several files, given in the same order, changes neither the report nor the exit code.
11. An acceptance closes a load only if it covers every failed sample that could be from its run, and every unsound one in any weak group that reaches it.
12. A decision never makes a part supported, and changes nothing for a part or a load that it doesn't name.

## Other rules
These are the ones that neither SPEC.md nor README.md gives.

### Names
- Headings and tickets are compared as names are. İ, I, ı and i are one letter, and a Greek letter's accents are ignored, including its diaeresis and breathings. So `KİRİŞ` is `Kiriş` and `ΔΟΚΟΣ` is `Δοκός`, but `KIRIS` isn't `Kiriş`. A no-break space is a space, and an invisible character, such as a zero-width space, is left out.
- Leading zeros are ignored in any script's digits. Zeros after a digit and a point still matter, so `Wall +3.05` isn't `Wall +3.5`, but `No.01` is `No.1`. The Arabic and East Asian decimal points (٫ ．) are points too.
- A part is shown as it was first spelled in the order of the runs. Parts with one finding are sorted by that spelling, zeros and all, so `Col 02` comes before `Col 10`.
- The commas that a part's name can't have include one at its end, and the Arabic and East Asian ones (، 、 ，). The line breaks are all of Unicode's, but one beside a `;`, or at either end of the cell, is only a space.

### Files
- No two columns may have the same heading, even if they aren't read.
- A quoted cell may have line breaks. But if its row's cells also hold a row's worth of commas, the file is refused, since that's how two ditto marks swallow a row.
- Strengths may have 2 decimal places and volumes 3, and no number may be over 100,000.
- Either all of a pour's loads have a time or none does. A pour that passes midnight is two pours.
- A logged ticket or a mix's name can't contain `?` or `*`.
- A laboratory's file that's given twice is read twice, like any other repeat.

### Labels
- One `?` is enough for anything that a person sees as one character, such as ß, which names compare as ss, or a Thai letter with its marks.
- If no load fits a whole label, the sample's candidates are the loads that differ in just one field, and any load whose ticket it gives clearly. If its mix fits none of theirs, it's also judged against every mix in the rules that does fit.
- If that finds no load, take the loads that fit any field of the label that shows a letter or a digit, or every load if none does. The sample is judged against each mix in the rules that its mix fits or, if it fits none, against the mixes of those loads. If it fails for any, those loads are its candidates. Otherwise it has none, changes no part's finding, and is listed at the end of the report.

### Samples
- Samples with different names are different samples, even from one load.
- A sample fails if it fails for any mix that it could be. Then every candidate load is in doubt, even one of a weaker mix that the result would have satisfied.
- A sample that has no result yet fails at once if the final cubes crushed so far come to under the minimum. They come to their mean, or to the weakest if another is more than twice as strong.
- A cube crushed after `latest_age` can't pass a sample, but fails it if it's under the minimum. A sample with such a cube, no result and no final cube due is too late, and counts for no run.
- A run that's in doubt and has too few samples of its own is also listed under undersampled pours.

### Groups
- Groups overlap, and run across dates. Results from one load may come in either order. Where weak groups overlap, the report names one of them for each run.
- A weak group reaches every run of the mix from its first result to its last, sampled or not. A smudged result that passed by itself only brings doubt where it could complete a weak group.
- A spare result is compared by the rules of the shared load's mix, and "listed earlier" goes by where each sample first appeared. It can still make its run wait while the mix has too few results.
- A failed or late sample with no result stands in groups for what its final cubes so far come to if that's under the minimum, and otherwise for its lowest late cube. A late one that didn't fail changes a finding only through a weak group.
- Groups go a mix at a time, and so does rule 7. A sample that's awaited for this mix and failed only for another doesn't stand in this mix's groups, though its candidates of both mixes are in doubt.

### Decisions
- A closed load stays in its run. The lists of undersampled pours and uncertain samples are a record, which no decision changes.
- Rows don't add up, even under one `ref`. A row can cover an awaited sample, and stops covering it if a lower cube comes in. A sample that was only crushed late isn't sound, so it has to be covered.
- Covering goes by the `final_age` of the load's mix, even when a label could be of two mixes. So naming a sample is enough for this mix's loads if its cubes are all early for it, but they still have to be allowed for to close the other mix's.
- The first line counts `closed` whenever `--decisions` is given, even for a file with no rows. That option can only be given once.
- A run's closed loads have a line of their own, after its others. Under each line's reasons come the part's rows that name any of its loads, in the file's order. An acceptance lists the samples that it doesn't cover, unless the run is supported.
- A file is refused for a blank other than both `samples` and `lowest`, another action, a sample that's in none of the laboratory's files, or a ticket that isn't logged in that part on that date. A removal's samples are checked too, and then have no effect.
- In `tickets` and `samples`, a repeated name counts once and an empty one is skipped, so a cell with only `;` is blank. `?` and `*` aren't smudges there, and a name with a `;` in it can't be given.
