# pours

`pours` is a command for a building site's compliance officer. It links the site's log of concrete deliveries to the laboratory's results for test cubes, and applies the project's own rules to them.

It lists each structural part as **supported**, **awaiting results**, **undersampled** or **in doubt**, or as **closed** by the engineer's decision, with the loads and samples behind that finding. Then it lists the undersampled pours, and the samples whose identity is uncertain.

## Running it
    pours RULES LOADS CUBES... [--decisions FILE]

These commands build it, and run it on the small site in example/:

    stet release -o out/pours
    out/pours example/rules.csv example/loads.csv example/cubes.csv

The report begins:

    6 parts: 3 in doubt, 1 undersampled, 1 awaiting results, 1 supported

    Column 1: in doubt
      loads 1107, 1108 in run 1107 to 1108 of C40/50 on 2026-11-09: in doubt
        S2, perhaps from one of 1107, 1108: failed, 43.75 against a minimum of 46 (day 28: 43, 44.5)
        no sample counts for this run

Sample S2 failed, and its ticket was smudged to `110?`. So it could be from load 1107, 1108 or 1109, and all three columns that those loads went into are in doubt.

The command exits with 0 if every part is supported or closed and every sample could be from some load, and otherwise with 1. It exits with 2 for a file that it can't use, naming the line if a row is at fault. It exits with 3 if it couldn't write the report, or with 141 if its pipe was closed.

## The three files
They're CSV in UTF-8, with a row of headings. Other columns are ignored. Dates are written as 2026-11-02, and strengths are in MPa.

**The rules** have a row for each mix. No standard is built in, so take the numbers from the project's specification.

| Column | Meaning |
|-|-|
| mix | The mix's name. |
| run_loads, run_m3 | The most loads, and the most cubic metres, that one sample may stand for. Blank means no limit. |
| final_age, latest_age | The ages, in days, at which a cube counts as the final test. |
| cubes | How many final cubes a sample needs. Their mean is its result, unless they're far apart (see "How it decides"). |
| min_result | The lowest result that passes. |
| consecutive, min_mean | Any this many results in a row must average at least this. Leave both blank for no such rule. |

**The loads** have a row for each truck.

| Column | Meaning |
|-|-|
| ticket | The delivery ticket. It may be used again on another date, but not on the same one. |
| date, time | When the load arrived. The `time` column may be left out, and the log's order is then used. |
| mix, m3 | A mix that has rules, and the load's cubic metres. |
| parts | The parts that the load went into, with `;` between. A comma or a line break inside a name is refused, since that may be a list. |

**The cubes** have a row for each cube.

| Column | Meaning |
|-|-|
| sample, cube | The names of the sample, and of this cube within it. |
| ticket, date, mix | What the sample's label says, where the date is when it was cast. Write `?` for one unreadable character and `*` for any number, or leave the field blank. |
| age, strength | The cube's age in days, and its strength. Leave the strength blank until the cube is crushed. |

Case and extra spaces don't matter in a name. Nor do leading zeros in the name of a sample, a cube or a part, so `Col 01` is `Col 1`. Tickets and mixes keep their zeros.

## How it decides
A *pour* is one mix on one date. Its loads are cut, in order from the first, into *runs* as long as the rules allow, whatever was sampled. Each run needs one sample. A single truck that's over `run_m3` is a run that needs a sample for each `run_m3` or part of it.

A sample's *candidates* are the loads that fit its label. It counts for a run only if all of them are in that run, but it can count against any run that has one. A label that fits no load supports nothing, but a failure is never lost: at worst, every load is its candidate.

A sample's *result* is the mean of its final cubes. But if the strongest is more than twice the weakest, as when 21.5 is typed as 215, it's the weakest, and the report says "by its weakest cube". A *group* is as many of a mix's results in a row as `consecutive` says, and it's *weak* if their mean is under `min_mean`.

A run gets the first finding that applies, and a part gets that of its worst run.

| Finding | When |
|-|-|
| in doubt | A sample that could be from the run failed, or some reading of the labels puts the run within a group of consecutive results whose mean is too low. A sample that failed with no result may stand in such a group, and so may one that was crushed too late for a result, at its lowest late cube. |
| undersampled | Fewer samples count for the run than it needs. |
| awaiting results | A sample that could be from the run has no final result yet. Or its result is under `min_mean`, and the mix has too few results to fill a group. |
| supported | Otherwise. |

A result is *spare* if it could be from a load that another result is certainly from, and that other is lower, or equal and listed earlier. "Certainly" means that its whole label fits that load alone. Groups are tried both with and without each spare result, and it doesn't count towards the mix having enough results. It still counts for its run.

A failed sample with no result makes no result spare. But groups are also tried without a result that's above such a sample in the same way, so that a missing cube can't keep the failure out of a weak group. That result still counts towards the mix having enough results.

NOTES.md has the finer points.

## Several laboratory reports
Give one or more files of cubes, oldest first. Each has its own headings, and may have no rows. A sample is known by its name in all of them, and a cube by its sample and its own name. A later row brings a due cube's age and strength up to date, a repeated row changes nothing, and a cube that's left out stays as it was.

In example/week1.csv, S2's cubes are due:

    sample,cube,ticket,date,mix,age,strength
    S1,a,1042,2026-11-02,C30/37,28,41.5
    S1,b,1042,2026-11-02,C30/37,28,42.5
    S2,a,110?,2026-11-09,C40/50,28,
    S2,b,110?,2026-11-09,C40/50,28,

example/week2.csv repeats an old row, and gives their results. One was crushed a day later than planned.

    sample,cube,ticket,date,mix,age,strength
    S1,b,1042,2026-11-02,C30/37,28,42.5
    S2,a,110?,2026-11-09,C40/50,28,43
    S2,b,110?,2026-11-09,C40/50,29,44.5

Read them together:

    out/pours example/rules.csv example/loads.csv example/week1.csv example/week2.csv

The report begins:

    6 parts: 3 in doubt, 2 undersampled, 0 awaiting results, 1 supported

    Column 1: in doubt
      loads 1107, 1108 in run 1107 to 1108 of C40/50 on 2026-11-09: in doubt
        S2, perhaps from one of 1107, 1108: failed, 43.75 against a minimum of 46 (day 28: 43; day 29: 44.5)
        no sample counts for this run

A row is refused, by its file and line, if its sample had another ticket, date or mix on any earlier row, or if its own file has already listed the cube. So is a row that gives a crushed cube another strength or age, or lists it as due again, since the earlier result would vanish. If that happens, check the order of the files: a shell puts week10.csv before week2.csv. If the laboratory has really corrected a result, correct the earlier files too.

## Closing a finding
`--decisions FILE` gives the engineer's decisions, in another CSV file.

| Column | Meaning |
|-|-|
| ref | The signed record's reference. Rows may share one. |
| part, date, tickets | One part, and loads that went into it on that date, with `;` between. |
| action | `accepted` or `removed`. |
| samples, lowest | The samples that the engineer considered, from any of the laboratory's files, with `;` between, and the lowest cube strength allowed for. Fill in both or neither. |

A row closes loads in its own part only, and all samples and groups count as before. `removed` closes its loads whatever the samples show. `accepted` closes those that aren't supported, if that one row covers every sample that's against the load. A mere lack of samples needs no covering.

- A sample is *sound* if it fails for no mix that it could be, and has passed for the load's mix with a result of at least any `min_mean`. So an awaited one isn't.
- An unsound sample is *against* a load if it could be from the load's run. If that run is in a weak group, so is one that could be from the mix's runs on either side, for as long as each is in a weak group too.
- A row *covers* a sample if it names it, and none of its cubes crushed at the mix's `final_age` or later is under `lowest`.

A load that isn't closed keeps its run's finding. `closed` comes between awaiting results and supported, and a part still gets the finding of its worst load.

In example/decisions.csv, Column 3 was broken out and two columns were accepted. But NCR-9 only allowed for 44, and S2 has a cube of 43.

    ref,part,date,tickets,action,samples,lowest
    NCR-7,Column 3,2026-11-09,1109,removed,,
    NCR-8,Column 1,2026-11-09,1107;1108,accepted,S2,43
    NCR-9,Column 2,2026-11-09,1108,accepted,S2,44

Give that file with the others:

    out/pours example/rules.csv example/loads.csv example/cubes.csv --decisions example/decisions.csv

The report includes:

    6 parts: 1 in doubt, 1 undersampled, 1 awaiting results, 2 closed, 1 supported

    Column 2: in doubt
      load 1108 in run 1107 to 1108 of C40/50 on 2026-11-09: in doubt
        S2, perhaps from one of 1107, 1108: failed, 43.75 against a minimum of 46 (day 28: 43, 44.5)
        no sample counts for this run
        NCR-9: accepted 1108, but doesn't cover S2

    Column 1: closed
      loads 1107, 1108 in run 1107 to 1108 of C40/50 on 2026-11-09: closed
        S2, perhaps from one of 1107, 1108: failed, 43.75 against a minimum of 46 (day 28: 43, 44.5)
        no sample counts for this run
        NCR-8: accepted 1107, 1108

## Limits
**The files are believed.**
- Times are on the 24-hour clock, so 1:00 is early morning. Times under any heading but `time` are ignored. Either slip can change the runs, with no warning.
- A lone `?` is one character, so it fits ticket 9 but not ticket 10. If a ticket can't be read at all, write `*` or leave it blank.
- A part that's spelled another way escapes its failure. `Column1`, `Columns 1 and 2` and a ditto mark are each a part of their own, and leave `Column 1` alone. Only the ASCII `;` separates parts. A part that's typed in a column that isn't read escapes too, as when a comma without quotes pushes it into the notes.
- Samples and cubes are known by their spelling too, so a row that's repeated with `S-2` for `S2` counts twice.
- Most accents matter, so `FACADE` isn't `Façade`. NOTES.md gives the exceptions, for Turkish and Greek.
- Another site's sample is believed if its label fits this site's log, and so is a misread label that fits another load.
- A file that's cut short in its last cell is believed, so a `min_mean` of 38 can become 3.
- A mistyped strength goes unnoticed unless it leaves one final cube over twice another.
- The log is taken to be complete. So a label with nothing readable can support a log that has just one run, and an empty log with no samples is all clear.

**A weak group can be missed, or found by rounding.**
- Groups skip an awaited sample that hasn't failed, so a supported part can later come into doubt.
- A late sample that didn't fail makes no result spare. Against a mean of 38, trucks of 34, 43 and 34 are in doubt, even with a second sample of 50 from the middle one. But if the 43 is crushed late, all three are supported.
- If a truck was sampled twice and the lower result isn't certainly from it, neither is spare. The higher may then break up a group that a clear label would have shown to be weak.
- A failed sample with a cube missing stands in groups by the cubes that it has. Cubes of 10, 15 and 29 stand for 10, but for 12.5 if the 29 is lost, so a group that was only just weak can pass.
- A sample with no candidates is in no group, even if its result would make one weak. The report's first line does count it.
- Results and their means are rounded down to 0.01 MPa, which can fail a group that's exactly on the limit.

**Some findings need a second look.**
- An acceptance ignores early cubes, however low they are.
- The clock isn't consulted, so a result is awaited however overdue it is. That holds even if all of its due cubes have been put off past `latest_age`, until one is crushed.
- A small job may stay at "awaiting results", if a result is under `min_mean` and the mix never has enough to fill a group.

**Bad labels are slow on a large site.** With clear labels, even 50,000 loads take only seconds. If most labels are wrong or undated, a site of tens of thousands of loads can take minutes, above all if its tickets start again each day. Its report can also be very long, since a sample is printed under every run that it could be from.

## What's proved
The proofs cover any site. They start from the loads, rules, cubes and decisions as they were read, and end at the findings. Beyond what's under "Reading", it's only tested that the files are read rightly, and that the findings are printed.

The limits above apply to them too. Things are known by their names, and a sample is taken to be from one of its candidates, so "any reading of the labels" means any choice among those.

**Reading**
- If the log is accepted, it has as many loads as rows, each with a part, and no ticket twice on one date. Each mix's loads are together, in order of date and time, and that's the order in which results count as consecutive.
- If the laboratory's files are accepted, no two samples have one name. Every cube that they list is there once, in its own sample, with the age and strength of its latest row. There are no others.
- Once a cube has a strength, no later file changes that or its age, or removes it.
- Samples and cubes are in the order that they first appeared, and a sample has the spelling and label of its first row. Cutting the rows into several files, in the same order, gives the same samples, if those files are accepted.
- If the file of decisions is accepted, each row gives one decision, which reaches no part, date or ticket that the row doesn't name.

**Runs and samples**
- Every load is in exactly one run. A run has one mix and one date, and keeps to the limits, unless it's a single truck that's over the volume. No run ends while the next load could have joined it.
- A field of a label fits an ASCII ticket, date or mix just when it could have said that, with `?` for one character and `*` for any number. If it spells a logged ticket or a mix's name right, it fits no other ASCII name.
- A sample's candidates are all the loads that its label fits, or else those that NOTES.md gives for a label that fits none.
- A sample has a result just when enough cubes were crushed at the final age and no more are due at that age. The result is their mean, rounded down to 0.01 MPa, or the weakest if another is more than twice as strong. Groups use that figure.
- A sample fails if one of its final cubes is under the minimum and another is more than twice as strong, even while others are due.
- An early cube changes neither the result nor whether it passes, and a sample with only early cubes is still awaited.

**Findings**
- Each run gets exactly the finding in the table under "How it decides", so it's neither better nor worse than its samples call for. The samples behind it are those that could be from it, once each. It's found to lack samples just when too few count for it, even if it's also in doubt. A sample that missed its final age and was crushed late doesn't count, and isn't awaited.
- A run is supported only if it has a sample whose label fits that run and no other, with enough cubes crushed at the final age, and a result of at least the minimum. A truck that's over `run_m3` needs one such sample for each `run_m3` or part of it.
- A sample that has no result, or whose label fits no load, never makes a run supported: a run that's supported with it would be supported without it.
- If a sample is too weak for any run that it could be from, all of those runs are in doubt.
- If a sample is found to fail, or is too weak for every mix, and the log has any load, some run is in doubt, whatever the label says.
- If any reading of the labels makes a weak group, every run from its first result to its last is in doubt.
- A group that a finding names really is weak on some reading. It has the rule's number of different samples, all of which could be of that mix, and it skips no result that has to lie between its ends, other than one that groups are tried without.
- Just the results that "How it decides" calls spare are treated so: groups are tried both with and without each, and it doesn't count as one of the mix's results.
- Adding a spare result, or a sample with no result such as a late one, takes no run out of doubt, wherever it's listed. It's only tested that it can't take a part out of doubt by way of a decision.
- A sample with no result may stand in a mix's groups if it failed that mix's minimum or was crushed too late for a result, with the figure that NOTES.md gives. Groups are tried both with and without it, and it doesn't count as one of the mix's results.
- Every part in the log gets the finding of its worst load, and has the loads that went into it and no others. A load has its run's finding, except in a part where it's closed. It's only tested that in doubt ranks as worse than undersampled, and that as worse than awaiting results.
- The site is found all clear just when every load is supported or closed in each of its parts, and every sample has a candidate.

**Decisions**
- A load is closed in a part just when some one decision names it there, and either removes it, or accepts it while it isn't supported and covers every sample that's against it.
- An acceptance closes a load only if it covers every failed sample that could be from its run, and every unsound one in any weak group that reaches it, on any reading of the labels. Covering ignores cubes crushed before the `final_age` of the load's mix, however low, even if they failed the sample for another mix that it could be.
- Adding a decision makes no part supported, and changes the finding of no part or load that it doesn't name.

## What's only tested
The real command runs on generated sites, and its whole report and exit code are compared with those of a plain model. The sites have up to 3 mixes with rules of their own, 10 loads, 7 samples and 8 decisions, with times, and with labels that are blank, smudged or misread. Their cubes come in one file, or in weekly reports with due and repeated rows. Only that comparison and worked examples check these:
- A good file is accepted, and each cell ends up in the right field. The command reads all of the laboratory's files in the order given, and loads with no time or the same time keep the log's order.
- Names are compared without regard to case, extra spaces or invisible characters, and the right zeros are ignored. A blank field fits anything, and the right fields are taken to show a letter or a digit.
- A decision gets all the loads of its row, and the row's action, samples and lowest strength.
- Each decision gets the right line in the report, with the samples that it doesn't cover.
- When a run has too few samples or a mix too few results, the report gives the right count.
- All that was found gets printed, in the right words and order, with the lists of undersampled pours and uncertain samples. The all-clear becomes exit code 0.

Other tests check these:
- A file is split into the right rows, and stray quotes can't swallow one.
- The pieces of an accepted laboratory file are accepted too, and give the same report and exit code.
- A list of parts gives just those parts, or is refused for a comma or a line break.
- Bad files are refused, including a cube that's twice in one file, a changed label and a bad decision. Damaged ones cause no crash.
- Smudged labels fit names that aren't ASCII, and a name is the same in capitals, including Turkish and Greek ones.
- The proofs' definition of a weak group is the right one. The search is compared with trying every reading of the labels, one at a time.
- No part comes out of doubt when a failed sample's stronger cubes are lost, uncrushed or late, unless that puts it back from its weakest cube to its mean.
- No part comes out of doubt when a sample is crushed late and is no stronger, unless it's certainly from a load that another sample could be from.
- Sites of 50,000 loads get the right findings, with and without decisions or weekly reports. A report that can't be written gives exit code 3.

## What's checked at run time
The proofs don't show that the program finishes, and they rely on the claims of Stet's own libraries. Some indexes and sums are checked as it runs. If one were wrong, it would stop with exit code 101, and not go on with a wrong finding.

## Working on it
Start at `report_on` in src/main.stet, which reads the files and calls each stage in turn. A module's claims are at the top of its functions, and its longer proofs are in src/proofs/. A change has to pass `stet prove --thorough` and `stet test --thorough --scripts`.

A module's own tests are beside it. The tests of the whole command are in src/end_to_end/, with a file for each subject, and the large sites are in test/. src/fixtures.tests builds a test's files from their rows. The model, in src/model.tests and src/model_report.tests, calls none of the program, and has to stay that way.
