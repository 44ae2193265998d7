# pours

Links a building site's concrete deliveries to the laboratory's cube results. It lists each structural part as **supported**, **awaiting results**, **undersampled** or **in doubt**, with the loads and samples behind that finding. Then it lists the undersampled pours, and the samples whose identity is uncertain.

    stet release -o out/pours
    out/pours example/rules.csv example/loads.csv example/cubes.csv

The example's report begins:

    6 parts: 3 in doubt, 1 undersampled, 1 awaiting results, 1 supported

    Column 1: in doubt
      loads 1107, 1108 in run 1107 to 1108 of C40/50 on 2026-11-09: in doubt
        S2, perhaps from one of 1107, 1108: failed, 43.75 against a minimum of 46 (day 28: 43, 44.5)
        no sample counts for this run

It exits with 0 if every part is supported and every sample has a candidate load, and otherwise with 1. It exits with 2 for a file that it can't use, naming the line, and with 3 if it couldn't write the report. A site of 50,000 loads and 10,000 samples takes a few seconds.

## The three files
They're CSV in UTF-8, with a row of headings. Other columns are ignored. Dates are written as 2026-11-02, and strengths are in MPa.

**The rules** have a row for each mix. No standard is built in, so take the numbers from the project's specification.

| Column | Meaning |
|-|-|
| mix | The mix's name. |
| run_loads, run_m3 | The most loads, and the most cubic metres, that one sample may stand for. Blank means no limit. |
| final_age, latest_age | The ages, in days, at which a cube counts as the final test. |
| cubes | How many final cubes a sample needs. Their mean is its result. |
| min_result | The lowest result that passes. |
| consecutive, min_mean | Any this many results in a row must average at least this. Leave both blank for no such rule. |

**The loads** have a row for each truck: `ticket`, `date`, `time` (optional), `mix`, `m3` and `parts`. Put `;` between the parts if it went into several.

**The cubes** have a row for each cube: `sample`, `cube`, `ticket`, `date` (when it was cast), `mix`, `age` (in days) and `strength`. Leave the strength blank until the cube is crushed. In the ticket, date and mix, write `?` for one unreadable character and `*` for any number, or leave the field blank.

## How it decides
A *pour* is one mix on one date. Its loads are cut, in order, into *runs* as long as the rules allow. A sample's *candidates* are the loads that fit its label. It counts for a run only if all of them are in that run, but it can count against any run that has one.

A run gets the first finding that applies, and a part gets that of its worst run.

| Finding | When |
|-|-|
| in doubt | A sample that could be from the run failed, or some reading of the labels puts the run within a group of consecutive results whose mean is too low. |
| undersampled | No sample counts for the run. |
| awaiting results | A sample that could be from the run has no final result yet. Or its result is under `min_mean`, and the mix has too few results to fill a group. |
| supported | Otherwise. |

NOTES.md has the finer points, and the questions that are open.

## What's proved
For any loads, samples and rules, once they've been read:
- Every load is in exactly one run. A run has one mix and one date, and keeps to the limits, unless it's a single truck that's over the volume.
- A run is supported only if it has a sample whose label fits that run and no other, with enough cubes crushed at the final age, averaging at least the minimum.
- An early cube changes neither a sample's result nor whether it passes, and a sample with only early cubes is still awaited.
- If a sample is too weak for any run that it could be from, all of those runs are in doubt.
- Every part in the log gets a finding, and it's no better than that of any load in it.

## What's only tested
- The rule for consecutive results. The search is compared with trying every reading of the labels.
- That a run which deserves support gets it, and the choice between undersampled and awaiting. Each part's finding is compared with a plain model of the rules, on generated sites.
- Reading the files, ordering the loads, refusing a repeated load or cube, and whether one smudged field fits a ticket, a date or a mix.
- The report's words and the exit codes.
