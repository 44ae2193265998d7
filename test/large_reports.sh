#!/bin/sh
# Runs the built program on 50,000 loads, whose 10,000 samples come in 101 weekly reports.
set -eu

cat > rules.csv <<END
mix,run_loads,run_m3,final_age,latest_age,cubes,min_result,consecutive,min_mean
C30,5,40,28,30,2,30,4,35
END

# Each part is one run of 5 with one sample. Each week lists 100 new samples as due, and repeats all
# the earlier ones with their results, which makes a million rows. Only the sample of Part 5000
# fails. cubes.csv has just the results.
awk 'BEGIN {
  heading = "sample,cube,ticket,date,mix,age,strength"
  print "ticket,date,mix,m3,parts" > "loads.csv"
  print heading > "cubes.csv"
  for (part = 0; part < 10000; part++) {
    pour = int(part / 10)
    date = sprintf("%d-%02d-%02d", 2024 + int(pour / 300), 1 + int(pour / 25) % 12, 1 + pour % 25)
    for (load = part * 5; load < part * 5 + 5; load++) {
      print load "," date ",C30,8,Part " part > "loads.csv"
    }
    a = "S" part ",a," part * 5 "," date ",C30,"
    b = "S" part ",b," part * 5 "," date ",C30,"
    strength = part == 5000 ? 29 : 45
    due[part] = a "28,\n" b "28,"
    crushed[part] = a "28," strength "\n" b "29," strength
    print crushed[part] > "cubes.csv"
  }
  for (week = 0; week <= 100; week++) {
    file = sprintf("week%03d.csv", week)
    print heading > file
    for (part = 0; part < (week + 1) * 100 && part < 10000; part++) {
      print (part < week * 100 ? crushed[part] : due[part]) > file
    }
    close(file)
  }
}'

code=0
"$PROGRAM" rules.csv loads.csv week*.csv > report || code=$?
test "$code" = 1

cat > expected <<END
10,000 parts: 1 in doubt, 0 undersampled, 0 awaiting results, 9,999 supported
Part 5000: in doubt
END
grep -e '^10,000 parts' -e '^Part .*in doubt' report | diff expected -

code=0
"$PROGRAM" rules.csv loads.csv cubes.csv > report_of_one || code=$?
test "$code" = 1
cmp report report_of_one
