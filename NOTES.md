# Notes

## Open questions
SPEC.md is a brief, and doesn't settle these. The first six are decided the cautious way until the owner says otherwise. In the rest, the alternative is the more cautious.

- **Where does a run start?** Each pour (one mix on one date) is cut into runs from its first load, by the project's limits, whatever was sampled. The other reading, that a run starts at each sample, would let a smudged ticket move the runs.
- **What does a truck that's over `run_m3` by itself need?** A sample for each `run_m3` or part of it, so 12 m3 against a limit of 10 needs two. The other reading is that one sample is always enough for one truck.
- **Which limit judges a sample whose mix is unreadable?** It fails if it fails for any mix that it could be, and then every candidate load is in doubt, even one of a weaker mix that the result would have satisfied.
- **Does one pass settle a run?** Not while another sample that could be from that run has no final result yet.
- **What if a mix has too few results for its consecutive rule?** Until it has enough, a run is supported only if each result that could be its own reaches the required mean by itself. So a small job may stay at "awaiting results".
- **How far does a weak group reach?** To every run of the mix from its first result to its last, sampled or not. A smudged result that passed by itself only brings doubt where it could complete a weak group.
- **May a label with nothing readable give support?** It does if the log has just one run, since the log is taken to be complete. The alternative is to require a readable ticket or mix.
- **Is an empty log all clear?** With no samples it exits with 0, so an export that lost all its rows looks like a site in order. The alternative is to refuse it.
- **Should the log need a `time` column?** One headed "time on site" is ignored like any other, so the log's order sets the runs. The alternative is to require the heading, and allow blank cells.

## Rules that must always hold
1. A part is never called supported unless every load in it is covered by a sample that passed.
2. A sample speaks only for its own mix and its own run of loads, and never for more loads or more concrete than the project allows.
3. No load, cube or sample is counted twice.
4. An early test never stands in for the final one.
5. If a sample fails, every load that it could have come from is in doubt, and so is every part that those loads went into. So if the log has any load, some part is in doubt, whatever the label says.
6. A smudged label never hides a weak group of consecutive results, and a missing cube never keeps a failed sample out of one.
7. Nothing in the files is silently dropped: it's in the report, or the file is refused.
8. A sample with no result, or whose label fits no load, never makes a part supported.

## Other rules
- Names, tickets and headings are compared without regard to case or extra spaces. A no-break space is a space, and an invisible character, such as a zero-width space, is left out. A part is shown as it was first spelled in the order of the runs.
- A part's name can't have a comma in it, even at its end, or a line break inside it. That includes the Arabic and East Asian commas (، 、 ，) and all of Unicode's line breaks. A line break beside a `;`, or at either end of the cell, is only a space.
- No two columns may have the same heading, even if they aren't read.
- A quoted cell may have line breaks. But if its row's cells also hold a row's worth of commas, the file is refused, since that's how two ditto marks swallow a row.
- A pour's loads are ordered by time, and then as they were logged. Either all of them have a time or none does. A pour that passes midnight is two pours.
- On a label, one `?` is enough for anything that a person sees as one character, such as ß, which names compare as ss, or a Thai letter with its marks.
- A ticket may be used again on another date, but not on the same one. A logged ticket or a mix's name can't contain `?` or `*`, and a logged mix has to have rules.
- All of a sample's rows need the same ticket, date and mix, and its cubes need different names. Samples with different names are different samples, even from one load.
- If no load fits a whole label, the sample supports nothing. Its candidates are then the loads that differ in just one field, and any load whose ticket it gives clearly. If its mix fits none of theirs, it's also judged against every mix in the rules that does fit.
- If that finds no load, take the loads that fit any field of the label that shows a letter or a digit, or every load if none does. The sample is judged against each mix in the rules that its mix fits or, if it fits none, against the mixes of those loads. If it fails for any, those loads are its candidates, and it's treated like any other sample that disagrees with the log.
- A sample that still has no candidates changes no part's finding. It's counted in the report's first line, and listed at the end.
- A sample has no result while one of its final cubes is still due, but it fails at once if those crushed so far average under the minimum.
- A cube crushed after `latest_age` can't pass a sample, but fails it if it's under the minimum. A sample with such a cube, no result and no final cube due counts for no run.
- The clock isn't consulted, so a result is awaited however overdue it is.
- Results and their means are rounded down to 0.01 MPa.
- Consecutive results are in the order of their loads, across dates. Groups overlap, and skip a sample that has neither failed nor got a result. Results from one load may come in either order.
- A sample that fails a mix's minimum but has no result may stand in that mix's groups. Its figure is the mean of its final cubes so far if that's under the minimum, and otherwise its lowest late cube. Groups are tried both with and without it, and it doesn't count towards the mix having enough results.
- Where weak groups overlap, the report names one of them for each run.
- A run that's in doubt and has too few samples of its own is also listed under undersampled pours.
- Strengths may have 2 decimal places and volumes 3, and no number may be over 100,000.
