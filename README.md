# pours

Links a building site's concrete deliveries to the laboratory's cube results. It lists each structural part as **supported**, **awaiting results**, **undersampled** or **in doubt**, or as **closed** by the engineer's decision, with the loads and samples behind that finding. Then it lists the undersampled pours, and the samples whose identity is uncertain.

    stet release -o out/pours
    out/pours example/rules.csv example/loads.csv example/cubes.csv

The example's report begins:

    6 parts: 3 in doubt, 1 undersampled, 1 awaiting results, 1 supported

    Column 1: in doubt
      loads 1107, 1108 in run 1107 to 1108 of C40/50 on 2026-11-09: in doubt
        S2, perhaps from one of 1107, 1108: failed, 43.75 against a minimum of 46 (day 28: 43, 44.5)
        no sample counts for this run

It exits with 0 if every part is supported or closed and every sample has a candidate load, and otherwise with 1. It exits with 2 for a file that it can't use, naming the line if a row is at fault, and with 3 if it couldn't write the report, or 141 if its pipe was closed.

A large site of 5,000 loads takes well under a second, or a few if most of its labels are wrong. One of 50,000 loads and 10,000 samples takes about a second, or 10 to 20 if no label has a readable date, the log contradicts them all or every sample was crushed late, and about a minute if no field of any label fits. A sample is printed under every run that it could be from, so labels that fit much of a large log, or many failures that fit none of it, make a very long report. Decisions for every load of such a site add about half a second, or 6 if one row names all of its loads and samples. Its cubes in 101 weekly reports that repeat all their old rows, a million in all, take about 5 seconds.

## The three files
They're CSV in UTF-8, with a row of headings. Other columns are ignored. Dates are written as 2026-11-02, and strengths are in MPa.

Case and extra spaces don't matter in a name. İ, I, ı and i are one letter, and accents on Greek letters are ignored, so `KİRİŞ` is `Kiriş` and `ΔΟΚΟΣ` is `Δοκός`. Other accents still matter: `KIRIS` isn't `Kiriş`, and `FACADE` isn't `Façade`.

In the names of samples, cubes and parts, a number's leading zeros are ignored, so `Col 01` is `Col 1`. Zeros after a digit and a point still matter, so `Wall +3.05` isn't `Wall +3.5`. Tickets and mixes keep their zeros.

**The rules** have a row for each mix. No standard is built in, so take the numbers from the project's specification.

| Column | Meaning |
|-|-|
| mix | The mix's name. |
| run_loads, run_m3 | The most loads, and the most cubic metres, that one sample may stand for. Blank means no limit. |
| final_age, latest_age | The ages, in days, at which a cube counts as the final test. |
| cubes | How many final cubes a sample needs. Their mean is its result, unless they're far apart (see "How it decides"). |
| min_result | The lowest result that passes. |
| consecutive, min_mean | Any this many results in a row must average at least this. Leave both blank for no such rule. |

**The loads** have a row for each truck: `ticket`, `date`, `time` (optional), `mix`, `m3` and `parts`. A column of times under any heading but `time` is ignored, and the log's order then sets the runs.

Put `;` between the parts if a load went into several. A log is refused if a part's name has a comma or a line break inside it, since that may be a list. Parts are known by their spelling alone, so "Columns 1 and 2" is one part, and its failure doesn't reach Column 1.

**The cubes** have a row for each cube: `sample`, `cube`, `ticket`, `date` (when it was cast), `mix`, `age` (in days) and `strength`. Leave the strength blank until the cube is crushed. In the ticket, date and mix, write `?` for one unreadable character and `*` for any number, or leave the field blank.

## Several laboratory reports
    pours RULES LOADS CUBES... [--decisions FILE]

Give one or more files of cubes, oldest first. Each has its own headings, and may have no rows. A sample is known by its name in all of them, and a cube by its sample and its own name. A later row brings a due cube's age and strength up to date, and a repeated row changes nothing.

In example/week1.csv, S2's cubes are due:

    sample,cube,ticket,date,mix,age,strength
    S1,a,1042,2026-11-02,C30/37,28,41.5
    S1,b,1042,2026-11-02,C30/37,28,42.5
    S2,a,110?,2026-11-09,C40/50,28,
    S2,b,110?,2026-11-09,C40/50,28,

example/week2.csv repeats an old row, and gives their results. One was crushed a day later than planned.

    sample,cube,ticket,date,mix,age,strength
    S1,b,1042,2026-11-02,C30/37,28,42.5
    S2,a,110?,2026-11-09,C40/50,28,43
    S2,b,110?,2026-11-09,C40/50,29,44.5

Read them together:

    out/pours example/rules.csv example/loads.csv example/week1.csv example/week2.csv

The report begins:

    6 parts: 3 in doubt, 2 undersampled, 0 awaiting results, 1 supported

    Column 1: in doubt
      loads 1107, 1108 in run 1107 to 1108 of C40/50 on 2026-11-09: in doubt
        S2, perhaps from one of 1107, 1108: failed, 43.75 against a minimum of 46 (day 28: 43; day 29: 44.5)
        no sample counts for this run

A row is refused, by its file and line, if its sample had another ticket, date or mix on any earlier row, or if its own file has already listed the cube. So is a row that gives a crushed cube another strength or age, or lists it as due again, since the earlier result would vanish. If that happens, check the order of the files: a shell puts week10.csv before week2.csv. If the laboratory has really corrected a result, correct the earlier files too.

## How it decides
A *pour* is one mix on one date. Its loads are cut, in order, into *runs* as long as the rules allow, and each needs one sample. A single truck that's over `run_m3` is a run that needs a sample for each `run_m3` or part of it. A sample's *candidates* are the loads that fit its label. It counts for a run only if all of them are in that run, but it can count against any run that has one. A label that fits no load supports nothing, but a failure is never lost: at worst, every load is its candidate.

A sample's *result* is the mean of its final cubes. But if the strongest is more than twice the weakest, as when 21.5 is typed as 215, it's the weakest, and the report says "by its weakest cube". Smaller slips, and a slip in a lone cube, go unnoticed.

A run gets the first finding that applies, and a part gets that of its worst run.

| Finding | When |
|-|-|
| in doubt | A sample that could be from the run failed, or some reading of the labels puts the run within a group of consecutive results whose mean is too low. A sample that failed with no result may stand in such a group, and so may one that was crushed too late for a result, at its lowest late cube. |
| undersampled | Fewer samples count for the run than it needs. |
| awaiting results | A sample that could be from the run has no final result yet. Or its result is under `min_mean`, and the mix has too few results to fill a group. |
| supported | Otherwise. |

A result is *spare* if it could be from a load that another result is certainly from, and that other is lower, or equal and listed earlier. "Certainly" means that its whole label fits that load alone. Groups are tried both with and without each spare result, and it doesn't count towards the mix having enough results. It still counts for its run. A failed sample with no result makes no result spare. But groups are tried without any that its figure would have made spare, so that a missing cube can't keep the failure out of a weak group.

A smudged label never hides a weak group, with one limit. If a truck was sampled twice and the lower result isn't certainly from it, neither is spare. Both then count, and the higher may break up a group that a clear label would have shown to be weak.

NOTES.md has the finer points.

## Closing a finding
`--decisions FILE` gives the engineer's decisions, in another CSV file.

| Column | Meaning |
|-|-|
| ref | The signed record's reference. Rows may share one. |
| part, date, tickets | One part, and loads that went into it on that date, with `;` between. |
| action | `accepted` or `removed`. |
| samples, lowest | The samples that the engineer considered, from any of the laboratory's files, with `;` between, and the lowest cube strength allowed for. Fill in both or neither. |

A row closes loads in its own part only, and all samples and groups count as before. `removed` closes its loads whatever the samples show. `accepted` closes those that aren't supported, if that one row covers every sample that's against the load. A mere lack of samples needs no covering.

- A sample is *sound* if it fails for no mix that it could be, and has passed for the load's mix with a result of at least any `min_mean`. So an awaited one isn't.
- An unsound sample is *against* a load if it could be from the load's run. If that run is in a weak group, so is one that could be from the mix's runs on either side, for as long as each is in a weak group too.
- A row *covers* a sample if it names it, and none of its cubes crushed at the mix's `final_age` or later is under `lowest`.

A load that isn't closed keeps its run's finding. `closed` comes between awaiting results and supported, and a part still gets the finding of its worst load.

In example/decisions.csv, Column 3 was broken out and two columns were accepted. But NCR-9 only allowed for 44, and S2 has a cube of 43.

    ref,part,date,tickets,action,samples,lowest
    NCR-7,Column 3,2026-11-09,1109,removed,,
    NCR-8,Column 1,2026-11-09,1107;1108,accepted,S2,43
    NCR-9,Column 2,2026-11-09,1108,accepted,S2,44

Add `--decisions example/decisions.csv` to the command above, and the report includes:

    6 parts: 1 in doubt, 1 undersampled, 1 awaiting results, 2 closed, 1 supported

    Column 2: in doubt
      load 1108 in run 1107 to 1108 of C40/50 on 2026-11-09: in doubt
        S2, perhaps from one of 1107, 1108: failed, 43.75 against a minimum of 46 (day 28: 43, 44.5)
        no sample counts for this run
        NCR-9: accepted 1108, but doesn't cover S2

    Column 1: closed
      loads 1107, 1108 in run 1107 to 1108 of C40/50 on 2026-11-09: closed
        S2, perhaps from one of 1107, 1108: failed, 43.75 against a minimum of 46 (day 28: 43, 44.5)
        no sample counts for this run
        NCR-8: accepted 1107, 1108

## What's proved
The proofs cover any site, with three limits:
- They start from the loads, rules, cubes and decisions as they were read, and end at the findings. Beyond what's under "Reading", it's only tested that the files are read rightly, and that the findings are printed.
- Things are known by their names. Sample S-2 and sample S2 are two samples, so a row that's repeated under such a spelling counts twice. The same goes for cubes, and `Column 1` and `Column1` are two parts.
- A sample is taken to be from one of its candidates, and "any reading of the labels" means any choice among those. So a misread label that fits another load is believed, and a sample with no candidates is in no group, even if its result would make one weak.

**Reading**
- If the log is accepted, it has as many loads as rows, each with a part, and no ticket twice on one date. Each mix's loads are together, in order of date and time, and that's the order in which results count as consecutive.
- If the laboratory's files are accepted, no two samples have one name. Every cube that they list is there once, in its own sample, with the age and strength of its latest row. There are no others.
- Once a cube has a strength, no later file changes that or its age, or removes it.
- Samples and cubes are in the order that they first appeared, and a sample has the spelling and label of its first row. Cutting the rows into several files, in the same order, gives the same samples, if those files are accepted.
- If the file of decisions is accepted, each row gives one decision, which reaches no part, date or ticket that the row doesn't name.

**Runs and samples**
- Every load is in exactly one run. A run has one mix and one date, and keeps to the limits, unless it's a single truck that's over the volume. No run ends while the next load could have joined it.
- A field of a label fits an ASCII ticket, date or mix just when it could have said that, with `?` for one character and `*` for any number. If it spells a logged ticket or a mix's name right, it fits no other ASCII name.
- A sample's candidates are all the loads that its label fits, or else those that NOTES.md gives for a label that fits none.
- A sample has a result just when enough cubes were crushed at the final age and no more are due at that age. The result is their mean, rounded down to 0.01 MPa, or the weakest if another is more than twice as strong. Groups use that figure.
- A sample fails if one of its final cubes is under the minimum and another is more than twice as strong, even while others are due.
- An early cube changes neither the result nor whether it passes, and a sample with only early cubes is still awaited.

**Findings**
- Each run gets exactly the finding in the table under "How it decides", so it's neither better nor worse than its samples call for. The samples behind it are those that could be from it, once each. It's found to lack samples just when too few count for it, even if it's also in doubt. A sample that missed its final age and was crushed late doesn't count, and isn't awaited.
- A run is supported only if it has a sample whose label fits that run and no other, with enough cubes crushed at the final age, and a result of at least the minimum. A truck that's over `run_m3` needs one such sample for each `run_m3` or part of it.
- A sample that has no result, or whose label fits no load, never makes a run supported: a run that's supported with it would be supported without it.
- If a sample is too weak for any run that it could be from, all of those runs are in doubt.
- If a sample is found to fail, or is too weak for every mix, and the log has any load, some run is in doubt, whatever the label says.
- If any reading of the labels makes a weak group, every run from its first result to its last is in doubt.
- A group that a finding names really is weak on some reading. It has the rule's number of different samples, all of which could be of that mix, and it skips no result that has to lie between its ends, other than one that groups are tried without.
- Just the results that "How it decides" calls spare are treated so: groups are tried both with and without each, and it doesn't count as one of the mix's results.
- Adding a spare result, or a sample with no result such as a late one, takes no run out of doubt, wherever it's listed. It's only tested that it can't take a part out of doubt by way of a decision.
- A sample with no result may stand in a mix's groups if it failed that mix's minimum or was crushed too late for a result, with the figure that NOTES.md gives. Groups are tried both with and without it, and it doesn't count as one of the mix's results.
- Every part in the log gets the finding of its worst load, and has the loads that went into it and no others. A load has its run's finding, except in a part where it's closed. It's only tested that in doubt ranks as worse than undersampled, and that as worse than awaiting results.
- The site is found all clear just when every load is supported or closed in each of its parts, and every sample has a candidate.

**Decisions**
- A load is closed in a part just when some one decision names it there, and either removes it, or accepts it while it isn't supported and covers every sample that's against it.
- An acceptance closes a load only if it covers every failed sample that could be from its run, and every unsound one in any weak group that reaches it, on any reading of the labels. Covering ignores cubes crushed before the `final_age` of the load's mix, however low, even if they failed the sample for another mix that it could be.
- Adding a decision makes no part supported, and changes the finding of no part or load that it doesn't name.

## What's only tested
The real command runs on generated sites, and its whole report and exit code are compared with those of a plain model (src/model.tests). The sites have up to 3 mixes with rules of their own, 10 loads, 7 samples and 8 decisions, with times, and with labels that are blank, smudged or misread. Their cubes come in one file, or in weekly reports with due and repeated rows. That, and examples, are all that check:
- That a good file is accepted, that each cell ends up in the right field, that the command reads all of the laboratory's files in the order given, and that loads with no time or the same time keep the log's order.
- That names are compared without regard to case, extra spaces or invisible characters, which of their zeros matter, that a blank field fits anything, and which fields show a letter or a digit.
- That a decision gets all the loads of its row, and the row's action, samples and lowest strength.
- The line that each decision gets in the report, and the samples that it's said not to cover.
- The counts that the report gives of a run's samples and a mix's results, when there are too few.
- The report's words and order, the lists of undersampled pours and uncertain samples, and that the all-clear becomes exit code 0. So it's tested, and not proved, that all that was found gets printed.

Other tests check:
- That a file is split into the right rows, and that stray quotes can't swallow one.
- That the pieces of an accepted laboratory file are accepted too, and give the same report and exit code.
- That a list of parts gives just those parts, or is refused for a comma or a line break.
- That bad files are refused, including a cube that's twice in one file, a changed label and a bad decision, and that damaged ones cause no crash.
- Smudges on names that aren't ASCII, and that a name is the same in capitals, including Turkish and Greek ones.
- That the proofs' definition of a weak group is the right one. The search is compared with trying every reading of the labels, one at a time.
- That no part comes out of doubt when a failed sample's stronger cubes are lost, uncrushed or late, unless that puts it back from its weakest cube to its mean.
- That no part comes out of doubt when a sample is crushed late and is no stronger, unless it's certainly from a load that another sample could be from.
- Sites of 50,000 loads, with and without decisions or weekly reports, and exit code 3.

## What's checked at run time
The proofs don't show that the program finishes, and they rely on the claims of Stet's own libraries. Some indexes and sums are checked as it runs. If one were wrong, it would stop with exit code 101, and not go on with a wrong finding.
