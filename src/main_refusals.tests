// Records that the command refuses, and the late notices that it lets in.
import server/scenarios
import ./inputs { course, example, not_withdrawn }
import ./main { expect_refusal, expect_report, expect_unreadable, with_tool }

test "a member that can't be read is refused, and named" with scenarios {
  mistakes: List<(Str, Str, Str)> = [
    ("enrollment.courses.1.dates.last", `"2026-01-16"`, `courses[1].dates": ends before it begins`),
    ("enrollment.courses.1.tuition", "750.505", "must have at most 2 digits after the point"),
    ("enrollment.courses.0.tuition", "-1", `tuition": can't be negative`),
    ("enrollment.courses.0.name", `" "`, `name": can't be blank`),
    ("enrollment.scales.semester.steps.3.refund_percent", "55", "and refund no more"),
    ("enrollment.scales.semester.steps.0.refund_percent", "101", "must be from 0 to 100"),
    ("enrollment.leave", "[]", "leave isn't allowed here"),
    ("enrollment.long_break_days", "0", `long_break_days": must be at least 1`),
    ("enrollment.allowed_gap_days", "-1", `allowed_gap_days": must be at least 0`),
    ("departure.as_of", `"2026-09-31"`, `as_of": must be a date`),
    ("departure", `{"as_of": "2026-09-30"}`, "needs a last attendance or a notice"),
  ]

  with_tool(() => {
    for (path, value, message) in mistakes {
      expect_unreadable(example().with_member(path, value).text(), message)
    }
  })
}

test "a scale that's given twice is refused" with scenarios {
  text = [
    `{"enrollment": {"courses": [], "scales": {"s": {"steps": []}, "s": {"steps": []}}},`,
    `"departure": {"as_of": "2026-09-30", "last_attendance": "2026-09-23"}}`,
  ].join("")
  with_tool(() => expect_unreadable(text, "appears twice"))
}

test "a mistake in the records is refused, and named" with scenarios {
  with_tool(() => {
    expect_refusal(
      example().with_departure("09-30", "09-23", ["2062-09-25"]),
      "an attendance, notice or confirmation on 2062-09-25 is later than as_of",
    )
    expect_refusal(
      example().with_member("enrollment.courses.0.name", `"Statistics I"`),
      `two courses are named "Statistics I"`,
    )
    expect_refusal(
      example().without_member("enrollment.scales.module"),
      `there's no scale named "module"`,
    )
    expect_refusal(
      example().with_departure("09-30", "09-23", ["09-25"], [("Art", "09-25")]),
      `a confirmation is for "Art", which isn't one of the courses`,
    )
    expect_refusal(
      example().with_member("enrollment.courses.0.tuition", "92233720368547758.07"),
      "the tuition is too large to add up",
    )
    expect_refusal(
      example().with_breaks([("01-01", "12-31"), ("11-21", "11-29")]),
      "no course has a day outside the long breaks",
    )
  })
}

test "a course that's all in a long break is refused, and not refunded" with scenarios {
  input = example()
    .with_another_course(course("Field Week", "11-23", "11-27", 600, "module"))
    .with_departure("12-03", "12-01")
  with_tool(() => expect_refusal(input, `"Field Week" has no day outside the long breaks`))
}

test "an attendance that's mistyped a year early is refused, and not refunded" with scenarios {
  input = example().with_departure("11-16", "2025-11-11")
  message = "the last attendance on 2025-11-11 is before any course begins"
  with_tool(() => expect_refusal(input, message))
}

test "a mistake in a trial is refused, whatever the standing" with scenarios {
  with_tool(() => {
    for input in not_withdrawn() + [example()] {
      expect_refusal(
        input.with_trial("Statistics II", "38"),
        `the trial of "Statistics II" must be shorter than the course`,
      )

      for (days, message) in [("-1", "must be at least 0"), ("1.5", "must be a whole number")] {
        text = input.with_trial("Writing", days).text()
        expect_unreadable(text, "courses[0].trial_days\": {message}")
      }
    }
  })
}

test "a mistake in an account is refused, whatever the standing" with scenarios {
  pell_twice = [
    `{"aid": [{"name": "Pell", "kind": "grant", "disbursed": 1849},`,
    `{"name": "Pell", "kind": "grant", "pending": 1849}]}`,
  ].join("")
  too_large = `{"fees": 92233720368547758.07}`
  unreadable: List<(Str, Str)> = [
    (`{"aid": [{"name": " ", "kind": "loan"}]}`, `aid[0].name": can't be blank`),
    (`{"aid": [{"name": "Job", "kind": "wage"}]}`, `aid[0].kind": must be`),
    (`{"aid": [{"name": "Pell"}]}`, "kind"),
    (`{"paid": -1}`, `paid": can't be negative`),
    (`{"paid_out": 0.005}`, "must have at most 2 digits after the point"),
    (`{"fee": 1}`, "fee isn't allowed here"),
  ]

  with_tool(() => {
    for input in not_withdrawn() + [example()] {
      expect_refusal(input.with_account(pell_twice), `two awards are named "Pell"`)
      expect_refusal(input.with_account(too_large), "the account's amounts are too large to add up")
      for (account, message) in unreadable {
        expect_unreadable(input.with_account(account).text(), message)
      }
    }
  })
}

test "a notice after the term is refused, and doesn't wipe out the refund" with scenarios {
  input = example().with_departure("2027-01-06", "09-23", ["2027-01-05"])
  with_tool(() => expect_refusal(input, "the notice on 2027-01-05 is after every course has ended"))
}

test "a notice after the term is accepted from a student who finished" with scenarios {
  expected = "Not withdrawn: finished the term\nDays completed: 87 of 87 scheduled"
  input = example().with_departure("2027-01-06", "12-11", ["2027-01-05"])
  with_tool(() => expect_report(input, expected))
}

test "a notice after the term is accepted from a student who stayed away after a leave"
    with scenarios {
  expected = """
    Withdrew, effective 2026-12-15
    Days completed: 86 of 94 scheduled
    Refund due: 0.00

    Course          Days   Earned  Refund  Refund drops to
    Writing        86/94  1800.00    0.00  1620.00 on 2026-08-31
                                           900.00 on 2026-09-09
                                           450.00 on 2026-09-23
                                           0.00 on 2026-10-17
    Statistics I   47/47   750.50    0.00  300.20 on 2026-09-04
                                           0.00 on 2026-09-23
    Statistics II  30/38   750.50    0.00  300.20 on 2026-10-29
                                           0.00 on 2026-11-14
    """
  input =
    example().with_leaves([("12-04", "12-20")]).with_departure("2027-01-06", "12-03", ["12-15"])
  with_tool(() => expect_report(input, expected))
}

test "a scale that rises by a hundredth of a percent is refused" with scenarios {
  input = example().with_member("enrollment.scales.semester.steps.3.refund_percent", "50.01")
  with_tool(() => expect_unreadable(input.text(), "refund no more"))
}
