// Trials, through the command.
import server/scenarios
import ./inputs { course, example, settled_example, trial_example, writing_only }
import ./main { expect_json, expect_report, with_tool }

test "a course is free on the last day of its trial" with scenarios {
  expected = """
    Withdrew, effective 2026-11-01
    Days completed: 56 of 87 scheduled
    Refund due: 750.50

    Course          Days   Earned  Refund  Refund drops to
    Writing        56/87  1800.00    0.00  1620.00 on 2026-08-31
                                           900.00 on 2026-09-09
                                           450.00 on 2026-09-28
                                           0.00 on 2026-10-20
    Statistics I   40/40   750.50    0.00  300.20 on 2026-09-04
                                           0.00 on 2026-09-27
    Statistics II   7/38     0.00  750.50  300.20 on 2026-11-02
                                           0.00 on 2026-11-14
    """
  with_tool(() => expect_report(trial_example(), expected))
}

test "the day after a trial its scale applies, and a trial can't make a scale worse"
    with scenarios {
  expected = """
    Withdrew, effective 2026-11-02
    Days completed: 57 of 87 scheduled
    Refund due: 300.20

    Course          Days   Earned  Refund  Refund drops to
    Writing        57/87  1800.00    0.00  1620.00 on 2026-08-31
                                           900.00 on 2026-09-09
                                           450.00 on 2026-09-28
                                           0.00 on 2026-10-20
    Statistics I   40/40   750.50    0.00  300.20 on 2026-09-04
                                           0.00 on 2026-09-27
    Statistics II   8/38   450.30  300.20  300.20 on 2026-11-02
                                           0.00 on 2026-11-14
    """
  input = example()
    .with_trial("Writing", "0")
    .with_trial("Statistics I", "2")
    .with_trial("Statistics II", "7")
    .with_departure("11-05", "11-02", ["11-02"])
  with_tool(() => expect_report(input, expected))
}

test "a trial changes the total and the balance, but not the aid" with scenarios {
  expected = """
    Withdrew, effective 2026-09-25
    Days completed: 19 of 87 scheduled
    Refund due: 2850.70

    Course          Days  Earned   Refund  Refund drops to
    Writing        19/87    0.00  1800.00  900.00 on 2026-09-27
                                           450.00 on 2026-09-28
                                           0.00 on 2026-10-20
    Statistics I   19/40  450.30   300.20  300.20 on 2026-09-04
                                           0.00 on 2026-09-27
    Statistics II   0/38    0.00   750.50  300.20 on 2026-10-29
                                           0.00 on 2026-11-14

    Aid earned: 21.8%, 780.66 of 3581.00
    All aid is earned from 2026-10-29

    Award        Disbursed  Due late  School returns  Student repays
    Pell           1849.00      0.00          966.68            0.00
    Direct loan    1732.00      0.00         1732.00            0.00

    Fees kept: 150.00
    School owes the student: 152.02
    """
  with_tool(() => expect_report(settled_example().with_trial("Writing", "20"), expected))
}

test "a trial waits out a long break, and may last to its course's last day" with scenarios {
  expected = """
    Withdrew, effective 2026-12-01
    Days completed: 77 of 87 scheduled
    Refund due: 1150.50

    Course          Days   Earned  Refund  Refund drops to
    Writing        77/87  1800.00    0.00  1620.00 on 2026-08-31
                                           900.00 on 2026-09-09
                                           450.00 on 2026-09-28
                                           0.00 on 2026-10-20
    Statistics I   40/40   750.50    0.00  300.20 on 2026-09-04
                                           0.00 on 2026-09-27
    Statistics II  28/38     0.00  750.50  0.00 on 2026-12-11
    Seminar         7/17     0.00  400.00  160.00 on 2026-12-02
                                           0.00 on 2026-12-03
    """
  input = example()
    .with_another_course(course("Seminar", "11-16", "12-11", 400, "module"))
    .with_trial("Seminar", "7")
    .with_trial("Statistics II", "37")
    .with_departure("12-04", "12-01", ["12-01"])
  with_tool(() => expect_report(input, expected))
}

test "a trial is of the course's own days, but the days shown are its scale's" with scenarios {
  scale = [
    `{"steps": [{"through_percent": 5, "refund_percent": 100},`,
    `{"through_percent": 25, "refund_percent": 50}]}`,
  ].join("")
  input = writing_only()
    .with_member("enrollment.scales.lab", scale)
    .with_another_course(course("Lab", "09-03", "12-11", 600, "lab"))
    .with_trial("Lab", "7")
    .with_departure("09-12", "09-09", ["09-09"])
  expected = [
    `{"standing":{"status":"withdrew","effective_date":"2026-09-09","total_refund":1500.00,`,
    `"courses":[{"course":"Writing","days_completed":10,"days_scheduled":94,`,
    `"refund":900.00,"earned":900.00,"drops":[`,
    `{"on":"2026-08-31","refund":1620.00},{"on":"2026-09-09","refund":900.00},`,
    `{"on":"2026-09-28","refund":450.00},{"on":"2026-10-20","refund":0.00}]},`,
    `{"course":"Lab","days_completed":10,"days_scheduled":94,`,
    `"refund":600.00,"earned":0.00,"drops":[`,
    `{"on":"2026-09-10","refund":300.00},{"on":"2026-09-28","refund":0.00}]}]},`,
    `"days_completed":10,"days_scheduled":94}`,
  ]
  with_tool(() => expect_json(input, expected))
}

test "a trial never ends if the rest of its course is in a leave" with scenarios {
  expected = """
    Withdrew, effective 2026-10-22
    Days completed: 10 of 51 scheduled
    Refund due: 2401.00

    Course          Days  Earned  Refund  Refund drops to
    Writing        10/51  900.00  900.00  1620.00 on 2026-08-31
                                          900.00 on 2026-10-19
                                          450.00 on 2026-10-25
                                          0.00 on 2026-11-07
    Statistics I    6/47    0.00  750.50  (never drops)
    Statistics II   0/38    0.00  750.50  300.20 on 2026-10-29
                                          0.00 on 2026-11-14
    """
  input = example()
    .with_trial("Statistics I", "7")
    .with_leaves([("09-06", "10-18")])
    .with_departure("10-25", "10-22", ["10-22"])
  with_tool(() => expect_report(input, expected))
}

test "a course is free before its trial, even if its scale is measured over the term"
    with scenarios {
  expected = """
    Withdrew, effective 2026-09-25
    Days completed: 19 of 87 scheduled
    Refund due: 1950.70

    Course          Days  Earned  Refund  Refund drops to
    Writing        19/87  900.00  900.00  1620.00 on 2026-08-31
                                          900.00 on 2026-09-09
                                          450.00 on 2026-09-28
                                          0.00 on 2026-10-20
    Statistics I   19/40  450.30  300.20  300.20 on 2026-09-04
                                          0.00 on 2026-09-27
    Statistics II  19/87    0.00  750.50  0.00 on 2026-11-02
    """
  input = example()
    .with_member("enrollment.courses.2.scale", `"semester"`)
    .with_trial("Statistics II", "7")
  with_tool(() => expect_report(input, expected))
}
