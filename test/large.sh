#!/bin/sh
# Runs the built program on the longest term that dates allow, and on very many courses, leaves,
# awards and trials.
set -eu

scales='"scales": {"s": {"steps": [{"through_percent": 50, "refund_percent": 50}]}}'

expect_line() {
  grep -qxF -- "$1" out || { echo "expected '$1', but got: $(head out)"; exit 1; }
}

# Ten thousand years have 3,652,425 days. The last of them is in a long break of 31.
"$PROGRAM" > out <<END
{"enrollment": {$scales,
  "courses": [{"name": "All", "dates": {"first": "0000-01-01", "last": "9999-12-31"},
    "tuition": 92233720368547758.07, "scale": "s"}],
  "breaks": [{"first": "9999-12-01", "last": "9999-12-31"}]},
 "departure": {"as_of": "9999-12-31", "last_attendance": "0000-01-01"}}
END
expect_line 'Days completed: 1 of 3652394 scheduled'
expect_line 'Refund due: 46116860184273879.04'

# 10,000 courses cover the same year.
courses=$(seq 10000 | sed 's/.*/{"name": "&", "dates": {"first": "2026-01-01", "last": "2026-12-31"}, "tuition": 2, "scale": "s"}/' | paste -sd, -)
"$PROGRAM" > out <<END
{"enrollment": {$scales, "courses": [$courses]},
 "departure": {"as_of": "2026-02-01", "notices": ["2026-01-31"]}}
END
expect_line 'Days completed: 31 of 365 scheduled'
expect_line 'Refund due: 10000.00'
test "$(grep -c ' 0.00 on 2026-07-02$' out)" = 10000

# There's a leave from January 2 to the end of each of 2,000 years. With New Year's Day in a break
# from 2007 on, the student misses only six days, and reaches every leave.
leaves=$(seq 2000 3999 | sed 's/.*/{"first": "&-01-02", "last": "&-12-31"}/' | paste -sd, -)
breaks=$(seq 2007 3999 | sed 's/.*/{"first": "&-01-01", "last": "&-01-01"}/' | paste -sd, -)
"$PROGRAM" > out <<END
{"enrollment": {$scales, "leaves": [$leaves], "breaks": [$breaks],
  "courses": [{"name": "All", "dates": {"first": "2000-01-01", "last": "4000-12-31"},
    "tuition": 1, "scale": "s"}]},
 "departure": {"as_of": "2000-01-01", "last_attendance": "2000-01-01"}}
END
expect_line 'Not withdrawn: on leave, and due back by 4000-01-01'

# The longest term again, with 100,000 awards and a total that only just fits.
loans=$(seq 99999 | sed 's/.*/{"name": "&", "kind": "loan", "disbursed": 1}/' | paste -sd, -)
"$PROGRAM" > out <<END
{"enrollment": {$scales,
  "courses": [{"name": "All", "dates": {"first": "0000-01-01", "last": "9999-12-31"},
    "tuition": 1, "scale": "s"}]},
 "departure": {"as_of": "9999-12-31", "last_attendance": "4999-12-31"},
 "account": {"aid": [{"name": "Pell", "kind": "grant", "disbursed": 92233720368447758.07}, $loans]}}
END
expect_line 'Aid earned: 50.0%, 46116860184273878.54 of 92233720368547757.07'
expect_line 'All aid is earned from 6004-12-31'
expect_line 'School owes the student: 92233720368547755.57'
test "$(grep -c ' 0.00  *1.00$' out)" = 99998

# The longest term can have a trial of all but its last day.
"$PROGRAM" > out <<END
{"enrollment": {$scales,
  "courses": [{"name": "All", "dates": {"first": "0000-01-01", "last": "9999-12-31"},
    "tuition": 92233720368547758.07, "scale": "s", "trial_days": 3652424}]},
 "departure": {"as_of": "9999-12-31", "last_attendance": "9999-12-30"}}
END
expect_line 'Refund due: 92233720368547758.07'
test "$(grep -c '92233720368547758.07  0.00 on 9999-12-31$' out)" = 1

# Each of the 10,000 courses has a trial that outlasts its scale.
courses=$(echo "$courses" | sed 's/"scale"/"trial_days": 200, &/g')
"$PROGRAM" > out <<END
{"enrollment": {$scales, "courses": [$courses]},
 "departure": {"as_of": "2026-08-01", "notices": ["2026-07-19"]}}
END
expect_line 'Refund due: 20000.00'
test "$(grep -c ' 2.00  0.00 on 2026-07-20$' out)" = 10000

# The 10,000 courses are all confirmed, and all in a leave that's made of 2,000 years.
confirmations=$(seq 10000 | sed 's/.*/{"course": "&", "on": "2025-12-31"}/' | paste -sd, -)
leaves=$(seq 2000 3999 | sed 's/.*/{"first": "&-01-01", "last": "&-12-31"}/' | paste -sd, -)
"$PROGRAM" > out <<END
{"enrollment": {$scales, "courses": [$courses], "leaves": [$leaves]},
 "departure": {"as_of": "2027-01-01", "notices": ["2025-12-31"], "confirmations": [$confirmations]}}
END
expect_line 'Not withdrawn: between modules, and due back for 1 by 3999-12-31'

# A notice on the last date there is comes a day after the longest term that allows one.
status=0
"$PROGRAM" > out 2>&1 <<END || status=$?
{"enrollment": {$scales,
  "courses": [{"name": "All", "dates": {"first": "0000-01-01", "last": "9999-12-30"},
    "tuition": 1, "scale": "s"}]},
 "departure": {"as_of": "9999-12-31", "last_attendance": "0000-01-01", "notices": ["9999-12-31"]}}
END
test "$status" = 1
expect_line 'tuition: the notice on 9999-12-31 is after every course has ended'
