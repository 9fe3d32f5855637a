#!/bin/sh
# A report that can't be written exits with 3, and says so.
set -u
if [ ! -c /dev/full ]; then
  echo "there's no /dev/full" > "$SKIP_FILE"
  exit 0
fi

said=$("$PROGRAM" demo/policy.json demo/handling.csv demo/temperatures.csv \
  --at 2027-01-05T11:30:00Z 2>&1 > /dev/full)
code=$?
echo "exit $code: $said"
test "$code" = 3 && echo "$said" | grep -q "^gradeclock: the report is incomplete: "
