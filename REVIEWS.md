# Reviews

## 2027-01-09, at a9b7d3e
I found no wrong finding, lost row or panic. There's one bug, which is about speed on a very large site.

### What I tried
- 3,000 random sites with smudges and decisions. Each gave the same report and exit code with one laboratory file, with the program from before weekly reports (ee95b2e), with its rows cut into several files, and with due rows followed by shuffled and respelled repeats.
- Weekly reports given twice, out of order, pasted together, piped in, empty, and cut short at every byte. A due cube that becomes early or late, or is never crushed.
- Byte-order marks, CR and CR LF, UTF-16, reordered and unnamed columns, ditto marks, control characters, odd numbers, dates and times, and the place of `--decisions`.
- The gaps that README.md and NOTES.md name, and sites of up to 50,000 loads with good and bad labels.

### Bugs
**1. A large site takes minutes if its tickets start again each day and its labels are all wrong or undated.** Here the laboratory writes C30 for C30/37, on 20,000 loads:

    echo mix,run_loads,run_m3,final_age,latest_age,cubes,min_result,consecutive,min_mean > rules.csv
    echo C30/37,5,40,28,30,1,33,3,38 >> rules.csv
    awk 'BEGIN {
      print "ticket,date,mix,m3,parts" > "loads.csv"
      print "sample,cube,ticket,date,mix,age,strength" > "cubes.csv"
      for (load = 0; load < 20000; load++) {
        day = int(load / 20)
        date = sprintf("%d-%02d-%02d", 2023 + int(day / 300), 1 + int(day / 25) % 12, 1 + day % 25)
        print (1 + load % 20) "," date ",C30/37,8,Part " int(load / 5) > "loads.csv"
        if (load % 5 == 0) print "S" load ",a," (1 + load % 20) "," date ",C30,28,45" > "cubes.csv"
      }
    }'
    time pours rules.csv loads.csv cubes.csv | head -1

It should take seconds. NOTES.md lets a ticket be used again on another date, and README.md gives 10 to 20 seconds for 50,000 loads "if no label has a readable date or the log contradicts them all".

It took 40 to 70 seconds over several runs, on a noisy machine. README.md warns of a long report, and this one is 500 MB, but most of the wait comes before its first line: with `consecutive` and `min_mean` blank, the same first line takes 2 seconds. With the mix right and the dates blank, 20,000 loads took as long, and 50,000 had printed nothing when I stopped them at 400 seconds. At 5,000 loads it's a second or two, so few sites will meet this.

### For the owner to decide
I saw each of these, and each follows README.md or NOTES.md. Those that could hurt most come first.

1. **A repeated row whose name is respelled counts twice.** Samples 01, 02 and 03 give 34, 45 and 34, against a mean of 38 for three, so three parts are in doubt. A second report repeats 02's row as sample 2, as a spreadsheet that drops zeros would. Now all three parts are supported, with exit code 0. Likewise, cube 01 repeated as cube 1 meets a rule that asks for two cubes. SPEC.md says that a sample is never counted twice. Should names that differ only in leading zeros be the same, or be refused?
2. **A laboratory's correction is refused.** A cube is 50 in one report and 40 in the next: exit code 2, and no report until the earlier files are edited by hand. The ticket says that a later row brings the strength up to date. This is NOTES.md's open question.
3. **A part that's spelled another way escapes its failure.** A failed load in `P 1` leaves `P1` supported. One in `Col 1；Col 2` or `Col 1؛ Col 2`, with the East Asian or Arabic semicolon, leaves `Col 1` supported, though those scripts' commas are refused. So does one whose part is a ditto mark. The other spelling is listed as a part in doubt.
4. **Times under another heading are ignored, with no warning.** Loads are logged as 1, 3, 2, 4 and arrived as 1, 2, 3, 4. Runs have two loads, and loads 1 and 2 were sampled. With the heading `time`, two parts are undersampled. With `arrived`, all are supported, with exit code 0.
5. **An acceptance can close a load whatever its early cubes show.** S1 gave 10 at 7 days, and its final cubes are due. A row that accepts it with `lowest` 46 closes the part, with exit code 0. And if a label could be of a 28-day or a 56-day mix, a 28-day cube of 10 fails the sample, but that same row closes the 56-day load.
6. **A low pass with two misread fields joins no group.** Three loads give 38 each, against a minimum of 33 and a mean of 38. A fourth sample gives 34. If its ticket is misread, all three parts are in doubt. If its date is too, all are supported. The first line does say that a sample matches no load, and the exit code is 1.
7. **The log is trusted to be complete.** A passing sample with a wholly blank label supports a log of one run, and isn't listed as uncertain if that run is one load. An empty log with no samples exits with 0.
8. **Rounding can fail a group that's exactly on the limit.** Cubes of 37, 38, 38, then 38, 38, 39, then 38, 38, 38 average exactly 38. Each result is rounded down first, so the report says "averaging 37.99 against a minimum of 38", and puts three parts in doubt.
9. **A sample can be awaited when no final result can come.** If a later report moves all of its due cubes from day 28 to day 56, its part stays at "awaiting results". It only becomes undersampled once one of them is crushed.
