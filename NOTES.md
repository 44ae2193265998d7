# Notes

## Rules that must always hold
1. A part is never called supported unless every load in it is covered by a sample that passed.
2. A sample speaks only for its own mix and its own run of loads, and never for more loads or more concrete than the project allows.
3. No load, cube or sample is counted twice.
4. An early test never stands in for the final one.
5. If a sample fails, every load that it could have come from is in doubt, and so is every part that those loads went into, except where a decision closes the load in that part. So if the log has any load, some load is in doubt or closed, whatever the label says.
6. A smudged label never hides a weak group of consecutive results, except where it leaves a truck's lower result uncertain, so that its other one isn't spare. A missing cube never keeps a failed sample out of one, though it stands there by the cubes that it has.
7. Nothing in the files is silently dropped: it's in the report, or the file is refused.
8. A sample with no result, or whose label fits no load, never makes a part supported.
9. An acceptance closes a load only if it covers every failed sample that could be from its run, and every unsound one in any weak group that reaches it.
10. A decision never makes a part supported, and changes nothing for a part or a load that it doesn't name.
11. Cutting an accepted laboratory file's rows into several files, given in the same order, changes neither the report nor the exit code.
12. A later report never changes a cube that's been crushed. A row that gives it another strength or age, or lists it as due again, is refused.
13. No sample passes when one of its final cubes is under the minimum and another is more than twice as strong.
14. Adding a spare result, or a late sample with no result, never takes a part out of doubt.

## Other rules
- Names, tickets and headings are compared without regard to case or extra spaces. İ, I, ı and i are one letter, and a Greek letter's accents are ignored, including its diaeresis and breathings. A no-break space is a space, and an invisible character, such as a zero-width space, is left out. Any spelling is a part, as there's no list to check it against. A part is shown as it was first spelled in the order of the runs.
- Leading zeros are ignored in any script's digits, and the Arabic and East Asian decimal points (٫ ．) are points too. Only a point that follows a digit keeps the zeros after it, so `No.01` is `No.1`. Parts with one finding are sorted by the spelling that's shown, zeros and all, so `Col 02` comes before `Col 10`.
- A part's name can't have a comma in it, even at its end, or a line break inside it. That includes the Arabic and East Asian commas (، 、 ，) and all of Unicode's line breaks. A line break beside a `;`, or at either end of the cell, is only a space.
- No two columns may have the same heading, even if they aren't read.
- A quoted cell may have line breaks. But if its row's cells also hold a row's worth of commas, the file is refused, since that's how two ditto marks swallow a row.
- A pour's loads are ordered by time, and then as they were logged. Either all of them have a time or none does, and the `time` column may be left out. A pour that passes midnight is two pours.
- Each pour is cut into runs from its first load, by the project's limits, whatever was sampled. A truck that's over `run_m3` by itself needs a sample for each `run_m3` or part of it, so 12 m3 against a limit of 10 needs two.
- On a label, one `?` is enough for anything that a person sees as one character, such as ß, which names compare as ss, or a Thai letter with its marks.
- A ticket may be used again on another date, but not on the same one. A logged ticket or a mix's name can't contain `?` or `*`, and a logged mix has to have rules.
- Samples with different names are different samples, even from one load.
- The log is taken to be complete, so a label with nothing readable can support a log that has just one run.
- An empty log is accepted, and with no samples it's all clear.
- A sample fails if it fails for any mix that it could be. Then every candidate load is in doubt, even one of a weaker mix that the result would have satisfied.
- If no load fits a whole label, the sample supports nothing. Its candidates are then the loads that differ in just one field, and any load whose ticket it gives clearly. If its mix fits none of theirs, it's also judged against every mix in the rules that does fit.
- If that finds no load, take the loads that fit any field of the label that shows a letter or a digit, or every load if none does. The sample is judged against each mix in the rules that its mix fits or, if it fits none, against the mixes of those loads. If it fails for any, those loads are its candidates, and it's treated like any other sample that disagrees with the log.
- A sample that still has no candidates changes no part's finding. It's counted in the report's first line, and listed at the end.
- A sample has no result while one of its final cubes is still due, but it fails at once if those crushed so far come to under the minimum. They come to their mean, or to the weakest if another is more than twice as strong.
- A cube crushed after `latest_age` can't pass a sample, but fails it if it's under the minimum. A sample with such a cube, no result and no final cube due counts for no run.
- One pass doesn't settle a run while another sample that could be from it has no final result yet.
- The clock isn't consulted, so a result is awaited however overdue it is.
- Results and their means are rounded down to 0.01 MPa.
- Consecutive results are in the order of their loads, across dates. Groups overlap, and skip a sample that's awaited and hasn't failed. Results from one load may come in either order.
- A spare result is compared by the rules of the shared load's mix, and "listed earlier" goes by where each sample first appeared. It can still make its run wait while the mix has too few results.
- Groups are also tried without a result that's above its truck's failed sample with no result. That result still counts towards the mix having enough results. A late sample that didn't fail has no such effect.
- A sample with no result may stand in a mix's groups if it fails that mix's minimum, or if it has a cube crushed late and no final cube due. Its figure is what its final cubes so far come to if that's under the minimum, and otherwise its lowest late cube. Groups are tried both with and without it, and it doesn't count towards the mix having enough results. A late one that didn't fail changes a finding only through a weak group.
- That goes a mix at a time, and so does rule 6. A sample that's awaited for this mix and failed only for another doesn't stand in this mix's groups, though its candidates of both mixes are in doubt.
- Until a mix has enough results for a group, a run is supported only if each result that could be its own reaches the required mean by itself. So a small job may stay at "awaiting results".
- A weak group reaches every run of the mix from its first result to its last, sampled or not. A smudged result that passed by itself only brings doubt where it could complete a weak group.
- Where weak groups overlap, the report names one of them for each run.
- A run that's in doubt and has too few samples of its own is also listed under undersampled pours.
- Strengths may have 2 decimal places and volumes 3, and no number may be over 100,000.

## The laboratory's files
- They're read in the order given. Each needs its own headings, even if it has no rows.
- A sample is known by its name in all of them, and a cube by its sample and its own name. Samples, cubes and labels keep the order and spelling that they first appeared with.
- All of a sample's rows need the same ticket, date and mix, whichever files they're in, so a later file can't clear up a smudge. One file can't list a cube twice. Either is refused at the later row.
- While a cube is due, a later file's row replaces its age and strength. Once it's crushed, a later row has to repeat both, so a laboratory's correction has to be made in the earlier files too.
- A cube that a later file leaves out stays as it was. A file that's given twice is read twice, like any other repeat.

## Decisions
- A row closes loads in its own part only. They stay in their runs, and all samples and groups count as before. The lists of undersampled pours and uncertain samples are a record, which no decision changes.
- `removed` closes its loads whatever the samples show, even supported ones. `accepted` closes those that aren't supported, if it covers every sample that's against the load. Any one row is enough, but rows don't add up, even under one `ref`.
- A sample is sound if it fails for no mix that it could be, and has passed for the load's mix with a result of at least any `min_mean`. One that's awaited or was only crushed late isn't sound.
- An unsound sample is against a load if it could be from the load's run. If that run is in a weak group, so is one that could be from the mix's runs on either side, for as long as each is in some weak group.
- A row covers a sample if it names it, and none of its cubes crushed at the `final_age` of the load's mix, or later, is under `lowest`. So a row can cover an awaited sample, and stops covering it if a lower cube comes in.
- That `final_age` is the load's even when a label could be of two mixes. So if a sample failed only for another mix, on cubes that are early for this one, naming it is enough to close this mix's loads, whatever `lowest` is. Those cubes still have to be allowed for to close the other mix's loads.
- `closed` comes between awaiting results and supported, and doesn't prevent exit code 0. The first line counts it whenever `--decisions` is given, even for a file with no rows.
- A run's closed loads have a line of their own, after its others. Under each line's reasons come the part's rows that name any of its loads, in the file's order. An acceptance lists the samples that it doesn't cover, unless the run is supported.
- A file is refused for a blank other than both `samples` and `lowest`, another action, a sample that's in none of the laboratory's files, or a ticket that isn't logged in that part on that date. A removal's samples are checked too, and then have no effect.
- In `tickets` and `samples`, a repeated name counts once and an empty one is skipped, so a cell with only `;` is blank. `?` and `*` aren't smudges there, and a name with a `;` in it can't be given.
- `--decisions` can only be given once.
