#!/bin/sh
# Checks that the report, the new volume and the moves for large volumes are byte for byte what
# they were before the program was tuned. Only a change to the plan or a format should alter a sum.
# The sums leave out the volume's first and last lines.
set -eu

for full in 75 90 98; do "$PROGRAM" sample --files 100000 --full $full > s$full; done
python3 "$(dirname "$0")/aged.py" 100000 > aged

while read -r volume budget expected; do
  "$PROGRAM" run $volume --budget $budget --out after --moves moves > report
  test "$(sed -n '1p;$p' after | xargs)" = "begin end"
  if [ "$(sed '1d;$d' after | cat report - moves | cksum)" != "$expected" ]; then
    echo "the answers for $volume have changed, at a budget of $budget"
    exit 1
  fi
done <<END
s75 100000 671992706 13042512
s75 1000000 1086318436 21963935
s75 1000000000 727264736 30517545
s90 100000 4189505238 12977834
s90 1000000 33535505 22553456
s90 1000000000 1908179954 48085472
s98 100000 384792433 12958400
s98 1000000 2728237727 27777589
s98 1000000000 1386094020 204484277
aged 100000 2684610499 9563033
aged 1000000 35468220 17203350
aged 1000000000 628518494 34505169
END
