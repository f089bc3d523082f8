#!/bin/sh
# Runs two rounds with the built program, on a real disk.
set -eu

mkdir uni
printf 'code,name,minimum_score,subjects\nLAW,Law,,\n' > uni/courses.csv
printf 'course,category,places\nLAW,merit,1\n' > uni/places.csv
printf 'id,name,score,tie_break,categories,subjects,choices\nA,Ada,80,,,,LAW\nB,Bola,70,,,,LAW\n' \
  > uni/applicants.csv
echo 'id,date,reply,course' > uni/replies.csv

"$PROGRAM" round uni --date 2025-09-01 --reply-by 2025-09-08
grep -q '^A,Ada,80,LAW,merit,pending,2025-09-08' uni/round-1/offers.csv

echo 'A,2025-09-02,decline,LAW' >> uni/replies.csv
"$PROGRAM" round uni --date 2025-09-09 --reply-by 2025-09-16
grep -q '^B,Bola,70,LAW,merit,pending,2025-09-16' uni/round-2/offers.csv

# Moving the latest round away mustn't bring back the offers of the one before.
mv uni/round-2 posted
code=0
"$PROGRAM" round uni --date 2025-09-10 --reply-by 2025-09-17 2> err || code=$?
test "$code" = 1
grep -q 'round-2/record.json is missing' err
