#!/bin/sh
# Checks that the report, the new volume and the moves for large volumes stay the same, byte for
# byte. Only a change to the plan or a format should alter a sum. The sums leave out the volume's
# first and last lines. Each row also has the fewest seeks that any new plan may save.
set -eu

for full in 75 90 98; do "$PROGRAM" sample --files 100000 --full $full > s$full; done
python3 "$(dirname "$0")/aged.py" > aged

while read -r volume budget least_saved expected; do
  "$PROGRAM" run $volume --budget $budget --out after --moves moves > report
  test "$(sed -n '1p;$p' after | xargs)" = "begin end"
  test "$(sed -n 's/^Saved \([0-9,]*\) .*/\1/p' report | tr -d ,)" -ge $least_saved
  if [ "$(sed '1d;$d' after | cat report - moves | cksum)" != "$expected" ]; then
    echo "the answers for $volume have changed, at a budget of $budget"
    exit 1
  fi
done <<END
s75 100000 79375 671992706 13042512
s75 1000000 319300 1086318436 21963935
s75 1000000000 537044 727264736 30517545
s90 100000 65664 4189505238 12977834
s90 1000000 291730 33535505 22553456
s90 1000000000 533505 1066905591 48087559
s98 100000 55913 384792433 12958400
s98 1000000 223876 2728237727 27777589
s98 1000000000 506894 327910706 205625980
aged 100000 47140 2684610499 9563033
aged 1000000 178901 35468220 17203350
aged 1000000000 274117 628518494 34505169
END
