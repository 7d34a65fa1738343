// Leave, through the command.
import server/scenarios
import ./inputs { example, settled_example }
import ./main { expect_json, expect_report, with_tool }

test "a student who misses at most six days before a leave is already on it" with scenarios {
  due = "Not withdrawn: on leave, and due back by 2026-09-21"
  with_tool(() => {
    expect_report(
      example().with_departure("09-12", "09-11"),
      "{due}\nDays completed: 12 of 94 scheduled",
    )
    expect_report(
      example().with_departure("09-10", "09-04"),
      "{due}\nDays completed: 5 of 94 scheduled",
    )
  })
}

test "a student who misses seven days before a leave has withdrawn, even during it" with scenarios {
  expected = """
    Withdrew, effective 2026-09-03
    Days completed: 4 of 94 scheduled
    Refund due: 3121.00

    Course         Days  Earned   Refund  Refund drops to
    Writing        4/94  180.00  1620.00  1620.00 on 2026-08-31
                                          900.00 on 2026-09-09
                                          450.00 on 2026-09-28
                                          0.00 on 2026-10-20
    Statistics I   4/47    0.00   750.50  300.20 on 2026-09-04
                                          0.00 on 2026-09-27
    Statistics II  0/38    0.00   750.50  300.20 on 2026-10-29
                                          0.00 on 2026-11-14
    """
  with_tool(() => expect_report(example().with_departure("09-16", "09-03"), expected))
}

test "a leave long after the student stopped coming doesn't undo their withdrawal" with scenarios {
  expected = """
    Withdrew, effective 2026-09-01
    Days completed: 2 of 94 scheduled
    Refund due: 3121.00

    Course         Days  Earned   Refund  Refund drops to
    Writing        2/94  180.00  1620.00  1620.00 on 2026-08-31
                                          900.00 on 2026-09-09
                                          450.00 on 2026-09-23
                                          0.00 on 2026-10-17
    Statistics I   2/47    0.00   750.50  300.20 on 2026-09-04
                                          0.00 on 2026-09-23
    Statistics II  0/38    0.00   750.50  300.20 on 2026-10-29
                                          0.00 on 2026-11-19
    """
  input =
    example().with_leaves([("11-01", "11-10")]).with_departure(each("10-15", "11-05"), "09-01")
  with_tool(() => expect_report(input, expected))
}

test "a student with a weekend between two leaves is due back after the second" with scenarios {
  expected = """
    Not withdrawn: on leave, and due back by 2026-09-26
    Days completed: 12 of 94 scheduled
    """
  input =
    example().with_leaves([("09-14", "09-18"), ("09-21", "09-25")]).with_departure("09-12", "09-11")
  with_tool(() => expect_report(input, expected))
}

test "a leave that begins after the last meeting day holds nothing off" with scenarios {
  expected = """
    Withdrew, effective 2026-12-09
    Days completed: 92 of 94 scheduled
    Refund due: 0.00

    Course          Days   Earned  Refund  Refund drops to
    Writing        92/94  1800.00    0.00  1620.00 on 2026-08-31
                                           900.00 on 2026-09-09
                                           450.00 on 2026-09-23
                                           0.00 on 2026-10-17
    Statistics I   47/47   750.50    0.00  300.20 on 2026-09-04
                                           0.00 on 2026-09-23
    Statistics II  36/38   750.50    0.00  300.20 on 2026-10-29
                                           0.00 on 2026-11-14
    """
  input = example().with_leaves([("12-14", "2027-01-20")]).with_departure("12-16", "12-09")
  with_tool(() => expect_report(input, expected))
}

test "a student who gave notice and then came to class can still go on leave" with scenarios {
  expected = """
    Not withdrawn: on leave, and due back by 2026-09-21
    Days completed: 12 of 94 scheduled
    """
  with_tool(() => expect_report(example().with_departure("09-16", "09-11", ["09-01"]), expected))
}

test "a student is still on leave, and isn't settled, on the day that they're due back"
    with scenarios {
  expected = [
    `{"standing":{"status":"on_leave","return_by":"2026-09-21"},`,
    `"days_completed":12,"days_scheduled":94}`,
  ]
  input = settled_example().with_departure("09-21", "09-11")
  with_tool(() => expect_json(input, expected))
}
