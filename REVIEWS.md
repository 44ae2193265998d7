# Reviews

## 2027-01-09, at a9b7d3e
I found no wrong finding, lost row or panic. There's one bug, which is about speed on a very large site.

### What I tried
- 3,000 random sites with smudges and decisions. Each gave the same report and exit code with one laboratory file, with the program from before weekly reports (ee95b2e), with its rows cut into several files, and with due rows followed by shuffled and respelled repeats.
- Weekly reports given twice, out of order, pasted together, piped in, empty, and cut short at every byte. A due cube that becomes early or late, or is never crushed.
- Byte-order marks, CR and CR LF, UTF-16, reordered and unnamed columns, ditto marks, control characters, odd numbers, dates and times, and the place of `--decisions`.
- The gaps that README.md and NOTES.md name, and sites of up to 50,000 loads with good and bad labels.

### Bugs
**1. A large site takes minutes if its tickets start again each day and its labels are all wrong or undated.** Here the laboratory writes C30 for C30/37, on 20,000 loads:

    echo mix,run_loads,run_m3,final_age,latest_age,cubes,min_result,consecutive,min_mean > rules.csv
    echo C30/37,5,40,28,30,1,33,3,38 >> rules.csv
    awk 'BEGIN {
      print "ticket,date,mix,m3,parts" > "loads.csv"
      print "sample,cube,ticket,date,mix,age,strength" > "cubes.csv"
      for (load = 0; load < 20000; load++) {
        day = int(load / 20)
        date = sprintf("%d-%02d-%02d", 2023 + int(day / 300), 1 + int(day / 25) % 12, 1 + day % 25)
        print (1 + load % 20) "," date ",C30/37,8,Part " int(load / 5) > "loads.csv"
        if (load % 5 == 0) print "S" load ",a," (1 + load % 20) "," date ",C30,28,45" > "cubes.csv"
      }
    }'
    time pours rules.csv loads.csv cubes.csv | head -1

It should take seconds. NOTES.md lets a ticket be used again on another date, and README.md gives 10 to 20 seconds for 50,000 loads "if no label has a readable date or the log contradicts them all".

It took 40 to 70 seconds over several runs, on a noisy machine. README.md warns of a long report, and this one is 500 MB, but most of the wait comes before its first line: with `consecutive` and `min_mean` blank, the same first line takes 2 seconds. With the mix right and the dates blank, 20,000 loads took as long, and 50,000 had printed nothing when I stopped them at 400 seconds. At 5,000 loads it's a second or two, so few sites will meet this.

### For the owner to decide
I saw each of these, and each follows README.md or NOTES.md. Those that could hurt most come first.

1. **A repeated row whose name is respelled counts twice.** Samples 01, 02 and 03 give 34, 45 and 34, against a mean of 38 for three, so three parts are in doubt. A second report repeats 02's row as sample 2, as a spreadsheet that drops zeros would. Now all three parts are supported, with exit code 0. Likewise, cube 01 repeated as cube 1 meets a rule that asks for two cubes. SPEC.md says that a sample is never counted twice. Should names that differ only in leading zeros be the same, or be refused?
2. **A laboratory's correction is refused.** A cube is 50 in one report and 40 in the next: exit code 2, and no report until the earlier files are edited by hand. The ticket says that a later row brings the strength up to date. This is NOTES.md's open question.
3. **A part that's spelled another way escapes its failure.** A failed load in `P 1` leaves `P1` supported. One in `Col 1；Col 2` or `Col 1؛ Col 2`, with the East Asian or Arabic semicolon, leaves `Col 1` supported, though those scripts' commas are refused. So does one whose part is a ditto mark. The other spelling is listed as a part in doubt.
4. **Times under another heading are ignored, with no warning.** Loads are logged as 1, 3, 2, 4 and arrived as 1, 2, 3, 4. Runs have two loads, and loads 1 and 2 were sampled. With the heading `time`, two parts are undersampled. With `arrived`, all are supported, with exit code 0.
5. **An acceptance can close a load whatever its early cubes show.** S1 gave 10 at 7 days, and its final cubes are due. A row that accepts it with `lowest` 46 closes the part, with exit code 0. And if a label could be of a 28-day or a 56-day mix, a 28-day cube of 10 fails the sample, but that same row closes the 56-day load.
6. **A low pass with two misread fields joins no group.** Three loads give 38 each, against a minimum of 33 and a mean of 38. A fourth sample gives 34. If its ticket is misread, all three parts are in doubt. If its date is too, all are supported. The first line does say that a sample matches no load, and the exit code is 1.
7. **The log is trusted to be complete.** A passing sample with a wholly blank label supports a log of one run, and isn't listed as uncertain if that run is one load. An empty log with no samples exits with 0.
8. **Rounding can fail a group that's exactly on the limit.** Cubes of 37, 38, 38, then 38, 38, 39, then 38, 38, 38 average exactly 38. Each result is rounded down first, so the report says "averaging 37.99 against a minimum of 38", and puts three parts in doubt.
9. **A sample can be awaited when no final result can come.** If a later report moves all of its due cubes from day 28 to day 56, its part stays at "awaiting results". It only becomes undersampled once one of them is crushed.

## 2027-01-09, second review, at c557a7e
I looked where the review above didn't. There's one bug, which gives a wrong finding for names in Turkish. I saw no panic. The code hasn't changed since that review, so its bug and its gaps are still open.

### What I tried
- Nearly 4,000 random sites of up to 60 loads, with groups of up to 15 results and names in ASCII, accented Latin, Greek, Thai, Korean, Devanagari and Arabic. Each ran with clear labels, and again with the same labels smudged. No smudge took a part out of doubt, made one supported, made a label disagree with the log, or kept a sample out of the report.
- One part in small letters and in capitals, in five languages. Cells such as `null`, `NA` and `#1`, inch marks, headings that differ only in case, and the line numbers in refusals.
- Rules, logs and decisions cut short. Good, dangling and looping links, a folder, odd file names, files in the wrong order, one replaced during a run, the report piped back in, and a closed output.
- Awaited and late samples in the middle of a group, 12-hour times, and another site's samples.
- Sites of 5,000 and 50,000 loads with groups of 3, 15 and 35, and large ones with 200 mixes, one part, no limit on runs, blank tickets, or a decision for each load. None took over 20 seconds.

### Bugs
**1. A Turkish name in capitals is taken for another name.** `KİRİŞ` is `Kiriş` (beam) in capitals:

    cat > rules.csv <<END
    mix,run_loads,run_m3,final_age,latest_age,cubes,min_result,consecutive,min_mean
    C30,1,,28,30,1,33,,
    END
    cat > loads.csv <<END
    ticket,date,mix,m3,parts
    1,2026-11-02,C30,8,Kiriş 1
    2,2026-11-02,C30,8,KİRİŞ 1
    END
    cat > cubes.csv <<END
    sample,cube,ticket,date,mix,age,strength
    S1,a,1,2026-11-02,C30,28,45
    S2,a,2,2026-11-02,C30,28,20
    END
    pours rules.csv loads.csv cubes.csv

There should be one part, in doubt, as there is for `Straße` and `STRASSE`. NOTES.md says that names are compared without regard to case, and its rule 5 puts every part that a failed load went into in doubt.

The program lists two parts: `KİRİŞ 1: in doubt` and `Kiriş 1: supported`. `Kapı 1` and `KAPI 1` are split too, and so are the Greek `Δοκός 1` and `ΔΟΚΟΣ 1`, whose capitals drop the accent.

It also counts a sample twice, though the ticket says that case is ignored across reports. Samples `Kiriş-1`, `Kiriş-2` and `Kiriş-3` give 34, 45 and 34 against a mean of 38 for three, so their three parts are in doubt. If a second report repeats the middle row as `KİRİŞ-2`, all three are supported, with exit code 0.

### For the owner to decide
I saw each of these, and README.md and NOTES.md allow each. Those that could hurt most come first. The minimum is 33 throughout.

1. **Two low results are supported while the next one is missing.** Four parts have a load each, and the rule is a mean of 38 for three. The samples give 34, 34, nothing yet, and 50. The group skips the third, so the first two parts are supported, though they'll be in doubt unless it reaches 46. If it's then crushed late and gives 35, they stay supported for good, though it can't have been stronger on day 28. At 35 on time, or 32 late, they're in doubt. Accepting the third part alone then gives exit code 0. Should such parts wait, and should a late cube that's under `min_mean` stand in a group?
2. **A time on the 12-hour clock changes the runs, with no warning.** Loads are logged at 10:00, 11:00, 12:00 and 1:00. Runs have two loads, and the first two loads were sampled. 1:00 is read as the earliest, so all four parts are supported, with exit code 0. With 13:00, two are undersampled. A load at 00:30 that's logged under the evening's date does the same. Should a pour whose times run backwards be pointed out?
3. **A second part can slip into a column that isn't read.** Under the headings `ticket,date,mix,m3,parts,notes`, a failed load is typed as `2,2026-11-02,C30,8,Col 2, Col 1`. That comma isn't refused, `Col 1` becomes a note, and Col 1 is supported by its other load. So it is if the second part is in the next cell, in a column with no heading. Should a filled cell with no heading be refused?
4. **A file that's cut short in its last cell can loosen a rule.** If `min_mean` 38 is cut to 3, results of 34 throughout are all supported. If a decision's `lowest` 30 is cut to 3, it closes a load whose cube gave 20. Both exit with 0, and the report shows neither figure. Should it print the mean that a run was held to, and each acceptance's `lowest`?
5. **One mistyped cube can pass a failed sample.** Cubes of 20 and 215, for 21.5, are "passed, 117.5", with exit code 0. The rules can't limit how far a sample's cubes differ.
6. **Another site's sample can support a part.** A laboratory's file has a `site` column, which is ignored. Another site's passing sample, with the same date and mix and a blank ticket, supports this site's one-load pour. It isn't listed as uncertain, and the exit code is 0.
7. **A lone `?` for an unreadable ticket means one character.** A pour has tickets 1 to 12, each with a pass. A failed sample with the ticket `?` puts loads 1 to 9 in doubt, and leaves 10 to 12 supported.
