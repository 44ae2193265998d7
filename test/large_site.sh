#!/bin/sh
# Runs the built program on 50,000 loads and 10,000 samples, more than a very tall tower needs.
set -eu

cat > rules.csv <<END
mix,run_loads,run_m3,final_age,latest_age,cubes,min_result,consecutive,min_mean
C30,5,40,28,30,2,30,4,35
END

# Each pour has 50 loads, and each part is one run of 5 with one sample. A tenth of the tickets have
# lost their last digit, which leaves them between two runs. The sample of load 25,000 is one of
# those, and is the only one that fails.
awk 'BEGIN {
  print "ticket,date,mix,m3,parts" > "loads.csv"
  print "sample,cube,ticket,date,mix,age,strength" > "cubes.csv"
  for (load = 0; load < 50000; load++) {
    pour = int(load / 50)
    date = sprintf("%d-%02d-%02d", 2024 + int(pour / 300), 1 + int(pour / 25) % 12, 1 + pour % 25)
    print 100000 + load "," date ",C30,8,Part " int(load / 5) > "loads.csv"
    if (load % 5 != 0) continue
    ticket = load % 50 == 0 ? (10000 + load / 10) "?" : 100000 + load
    strength = load == 25000 ? 29 : 45
    print "S" load ",a," ticket "," date ",C30,28," strength > "cubes.csv"
    print "S" load ",b," ticket "," date ",C30,28," strength > "cubes.csv"
  }
}'

code=0
"$PROGRAM" rules.csv loads.csv cubes.csv > report || code=$?
test "$code" = 1

cat > expected <<END
10,000 parts: 2 in doubt, 999 undersampled, 0 awaiting results, 8,999 supported
Part 5000: in doubt
Part 5001: in doubt
END
grep -e '^10,000 parts' -e '^Part .*in doubt' report | diff expected -

# A report that can't be written mustn't look like a finding.
if [ -w /dev/full ]; then
  code=0
  "$PROGRAM" rules.csv loads.csv cubes.csv > /dev/full 2> error || code=$?
  test "$code" = 3
  grep -q 'the report is incomplete' error
fi
