#!/bin/sh
# Runs the built program on 50,000 loads, with a decision for each of their 10,000 parts.
set -eu

cat > rules.csv <<END
mix,run_loads,run_m3,final_age,latest_age,cubes,min_result,consecutive,min_mean
C30,5,40,28,30,1,30,4,35
END

# Each part is one run of 5 with one sample. Every fourth result is 34 and the rest are 35, so the
# whole mix is one stretch of weak groups, with 2,500 samples against each load. Most parts are
# removed. Every hundredth is accepted, and the row for Part 5000 leaves out the first sample.
awk 'BEGIN {
  print "ticket,date,mix,m3,parts" > "loads.csv"
  print "sample,cube,ticket,date,mix,age,strength" > "cubes.csv"
  print "ref,part,date,tickets,action,samples,lowest" > "decisions.csv"
  for (part = 4; part < 10000; part += 4) others = others ";S" part
  for (part = 0; part < 10000; part++) {
    pour = int(part / 10)
    date = sprintf("%d-%02d-%02d", 2024 + int(pour / 300), 1 + int(pour / 25) % 12, 1 + pour % 25)
    tickets = ""
    for (load = part * 5; load < part * 5 + 5; load++) {
      print load "," date ",C30,8,Part " part > "loads.csv"
      tickets = tickets load ";"
    }
    print "S" part ",a," part * 5 "," date ",C30,28," (part % 4 == 0 ? 34 : 35) > "cubes.csv"
    action = part % 100 != 0 ? "removed,," : "accepted," (part == 5000 ? "" : "S0") others ",34"
    print "N" part ",Part " part "," date "," tickets "," action > "decisions.csv"
  }
}'

code=0
"$PROGRAM" rules.csv loads.csv cubes.csv --decisions decisions.csv > report || code=$?
test "$code" = 1

cat > expected <<END
10,000 parts: 1 in doubt, 0 undersampled, 0 awaiting results, 9,999 closed, 0 supported
Part 5000: in doubt
    N5000: accepted 25000, 25001, 25002, 25003, 25004, but doesn't cover S0
END
grep -e '^10,000 parts' -e '^Part .*in doubt' -e 'cover' report | diff expected -
