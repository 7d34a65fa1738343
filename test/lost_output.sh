#!/bin/sh
# A report that couldn't be written mustn't look like one that was.
set -u

"$PROGRAM" >&- 2> err <<END
{"enrollment": {"scales": {"s": {"steps": []}},
  "courses": [{"name": "A", "dates": {"first": "2026-01-01", "last": "2026-01-31"},
    "tuition": 1, "scale": "s"}]},
 "departure": {"as_of": "2026-01-10", "last_attendance": "2026-01-10"}}
END
status=$?
[ "$status" = 3 ] && grep -q '^tuition: the output is incomplete' err ||
  { echo "expected exit code 3, but got $status: $(cat err)"; exit 1; }
