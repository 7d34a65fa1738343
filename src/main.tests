// These tests run the real main on a simulated machine.
import server/scenarios { CommandResult, run_command }
import ./inputs {
  Input, course, example, example_between_modules, example_on_leave, not_withdrawn, settled_example,
  two_modules, writing_only,
}

const example_file: Str = embed "../examples/withdrawal.json"

// The machine has the example in a file named "in".
fn with_tool(scene: fn()) {
  scenarios.run(main, autostart: false, files: [("in", example_file)], scene)
}

fn run_on(input: Input, args: Str = "") -> CommandResult { run_command(args, input: input.text()) }

fn expect_report(input: Input, report: Str) {
  expect run_on(input) == CommandResult { stdout: "{report}\n" }
}

// The JSON that's expected is given in pieces, without its spacing.
fn expect_json(input: Input, pieces: [Str]) {
  expect run_on(input, "--json") == CommandResult { stdout: json.pretty(pieces.join("")) + "\n" }
}

// The library refuses the records, with exactly this message.
fn expect_refusal(input: Input, message: Str) {
  expect run_on(input) == CommandResult { exit_code: 1, stderr: "tuition: {message}\n" }
}

// The records are refused as they're read. The JSON reader words the rest of the message.
fn expect_unreadable(text: Str, part_of_message: Str) {
  result = run_command("", input: text)
  expect result.exit_code == 1 and result.stdout == ""
  expect result.stderr.contains(part_of_message)
}

test "a withdrawal is read from a file or from standard input" with scenarios {
  with_tool(() => {
    result = run_command("in --json")
    expect result == run_command("--json", input: example_file)
    expect result.exit_code == 0 and result.stderr == ""
    expect result.stdout
      == json.pretty(
        [
          `{"standing":{"status":"withdrew","effective_date":"2026-09-25","total_refund":1950.70,`,
          `"courses":[{"course":"Writing","days_completed":19,"days_scheduled":87,`,
          `"refund":900.00,"earned":900.00,"drops":[`,
          `{"on":"2026-08-31","refund":1620.00},{"on":"2026-09-09","refund":900.00},`,
          `{"on":"2026-09-28","refund":450.00},{"on":"2026-10-20","refund":0.00}]},`,
          `{"course":"Statistics I","days_completed":19,"days_scheduled":40,`,
          `"refund":300.20,"earned":450.30,"drops":[`,
          `{"on":"2026-09-04","refund":300.20},{"on":"2026-09-27","refund":0.00}]},`,
          `{"course":"Statistics II","days_completed":0,"days_scheduled":38,`,
          `"refund":750.50,"earned":0.00,"drops":[`,
          `{"on":"2026-10-29","refund":300.20},{"on":"2026-11-14","refund":0.00}]}]},`,
          `"days_completed":19,"days_scheduled":87}`,
        ].join("")
      ) + "\n"
  })
}

test "without --json, the report is for a person" with scenarios {
  expected = """
    Withdrew, effective 2026-09-25
    Days completed: 19 of 87 scheduled
    Refund due: 1950.70

    Course          Days  Earned  Refund  Refund drops to
    Writing        19/87  900.00  900.00  1620.00 on 2026-08-31
                                          900.00 on 2026-09-09
                                          450.00 on 2026-09-28
                                          0.00 on 2026-10-20
    Statistics I   19/40  450.30  300.20  300.20 on 2026-09-04
                                          0.00 on 2026-09-27
    Statistics II   0/38    0.00  750.50  300.20 on 2026-10-29
                                          0.00 on 2026-11-14
    """
  with_tool(() => {
    expect run_command("in") == CommandResult { stdout: expected + "\n" }
  })
}

test "a student between modules has no refunds" with scenarios {
  expected = [
    `{"standing":{"status":"between_modules","course":"Statistics II","return_by":"2026-10-26"},`,
    `"days_completed":19,"days_scheduled":87}`,
  ]
  with_tool(() => expect_json(example_between_modules(), expected))
}

test "a student on leave, or one who finished, has no refunds" with scenarios {
  on_leave = [
    `{"standing":{"status":"on_leave","return_by":"2026-09-21"},`,
    `"days_completed":12,"days_scheduled":94}`,
  ]
  finished = [`{"standing":{"status":"finished"},"days_completed":87,"days_scheduled":87}`]
  with_tool(() => {
    expect_json(example_on_leave(), on_leave)
    expect_json(example().with_departure("12-11", "12-11"), finished)
  })
}

test "a leave long after the student stopped coming doesn't undo their withdrawal" with scenarios {
  expected = """
    Withdrew, effective 2026-09-01
    Days completed: 2 of 94 scheduled
    Refund due: 3121.00

    Course         Days  Earned   Refund  Refund drops to
    Writing        2/94  180.00  1620.00  1620.00 on 2026-08-31
                                          900.00 on 2026-09-09
                                          450.00 on 2026-09-23
                                          0.00 on 2026-10-17
    Statistics I   2/47    0.00   750.50  300.20 on 2026-09-04
                                          0.00 on 2026-09-23
    Statistics II  0/38    0.00   750.50  300.20 on 2026-10-29
                                          0.00 on 2026-11-19
    """
  input =
    example().with_leaves([("11-01", "11-10")]).with_departure(each("10-15", "11-05"), "09-01")
  with_tool(() => expect_report(input, expected))
}

test "a student who misses at most six days before a leave is already on it" with scenarios {
  due = "Not withdrawn: on leave, and due back by 2026-09-21"
  with_tool(() => {
    expect_report(
      example().with_departure("09-12", "09-11"),
      "{due}\nDays completed: 12 of 94 scheduled",
    )
    expect_report(
      example().with_departure("09-10", "09-04"),
      "{due}\nDays completed: 5 of 94 scheduled",
    )
  })
}

test "one who misses seven has withdrawn, even during the leave" with scenarios {
  expected = """
    Withdrew, effective 2026-09-03
    Days completed: 4 of 94 scheduled
    Refund due: 3121.00

    Course         Days  Earned   Refund  Refund drops to
    Writing        4/94  180.00  1620.00  1620.00 on 2026-08-31
                                          900.00 on 2026-09-09
                                          450.00 on 2026-09-28
                                          0.00 on 2026-10-20
    Statistics I   4/47    0.00   750.50  300.20 on 2026-09-04
                                          0.00 on 2026-09-27
    Statistics II  0/38    0.00   750.50  300.20 on 2026-10-29
                                          0.00 on 2026-11-14
    """
  with_tool(() => expect_report(example().with_departure("09-16", "09-03"), expected))
}

test "a student with a weekend between two leaves is due back after the second" with scenarios {
  expected = """
    Not withdrawn: on leave, and due back by 2026-09-26
    Days completed: 12 of 94 scheduled
    """
  input =
    example().with_leaves([("09-14", "09-18"), ("09-21", "09-25")]).with_departure("09-12", "09-11")
  with_tool(() => expect_report(input, expected))
}

test "a leave that begins after the last meeting day holds nothing off" with scenarios {
  expected = """
    Withdrew, effective 2026-12-09
    Days completed: 92 of 94 scheduled
    Refund due: 0.00

    Course          Days   Earned  Refund  Refund drops to
    Writing        92/94  1800.00    0.00  1620.00 on 2026-08-31
                                           900.00 on 2026-09-09
                                           450.00 on 2026-09-23
                                           0.00 on 2026-10-17
    Statistics I   47/47   750.50    0.00  300.20 on 2026-09-04
                                           0.00 on 2026-09-23
    Statistics II  36/38   750.50    0.00  300.20 on 2026-10-29
                                           0.00 on 2026-11-14
    """
  input = example().with_leaves([("12-14", "2027-01-20")]).with_departure("12-16", "12-09")
  with_tool(() => expect_report(input, expected))
}

test "a student who gave notice and then came to class can still go on leave" with scenarios {
  expected = """
    Not withdrawn: on leave, and due back by 2026-09-21
    Days completed: 12 of 94 scheduled
    """
  with_tool(() => expect_report(example().with_departure("09-16", "09-11", ["09-01"]), expected))
}

// The student attended module A to its end, and confirmed module B that day.
fn waiting_for_b(b_first: Str) -> Input {
  two_modules(b_first, "12-31").with_departure("10-17", "10-16", confirmed: [("B", "10-16")])
}

test "the allowed gap is 45 days, unless the records give another" with scenarios {
  longer_gap = waiting_for_b("12-01").with_member("enrollment.allowed_gap_days", "46")
  with_tool(() => {
    expect run_on(waiting_for_b("11-30")).stdout.starts_with("Not withdrawn: between modules")
    expect run_on(waiting_for_b("12-01")).stdout.starts_with("Withdrew, effective 2026-10-16")
    expect run_on(longer_gap).stdout.starts_with("Not withdrawn: between modules")
  })
}

test "a break is long from 5 days, unless the records give another length" with scenarios {
  // Module A has 47 days, with a break of four and one of five. Module B has one day.
  input = waiting_for_b("12-31").with_breaks([("09-07", "09-10"), ("09-14", "09-18")])
  length = "enrollment.long_break_days"
  with_tool(() => {
    expect run_on(input).stdout.contains("42 of 43 scheduled")
    expect run_on(input.with_member(length, "4")).stdout.contains("38 of 39 scheduled")
    expect run_on(input.with_member(length, "6")).stdout.contains("47 of 48 scheduled")
  })
}

test "a member that can't be read is refused, and named" with scenarios {
  mistakes: List<(Str, Str, Str)> = [
    ("enrollment.courses.1.dates.last", `"2026-01-16"`, `courses[1].dates": ends before it begins`),
    ("enrollment.courses.1.tuition", "750.505", "must have at most 2 digits after the point"),
    ("enrollment.courses.0.tuition", "-1", `tuition": can't be negative`),
    ("enrollment.courses.0.name", `" "`, `name": can't be blank`),
    ("enrollment.scales.semester.steps.3.refund_percent", "55", "and refund no more"),
    ("enrollment.scales.semester.steps.0.refund_percent", "101", "must be from 0 to 100"),
    ("enrollment.leave", "[]", "leave isn't allowed here"),
    ("enrollment.long_break_days", "0", `long_break_days": must be at least 1`),
    ("enrollment.allowed_gap_days", "-1", `allowed_gap_days": must be at least 0`),
    ("departure.as_of", `"2026-09-31"`, `as_of": must be a date`),
    ("departure", `{"as_of": "2026-09-30"}`, "needs a last attendance or a notice"),
  ]

  with_tool(() => {
    for (path, value, message) in mistakes {
      expect_unreadable(example().with_member(path, value).text(), message)
    }
  })
}

test "a scale that's given twice is refused" with scenarios {
  text = [
    `{"enrollment": {"courses": [], "scales": {"s": {"steps": []}, "s": {"steps": []}}},`,
    `"departure": {"as_of": "2026-09-30", "last_attendance": "2026-09-23"}}`,
  ].join("")
  with_tool(() => expect_unreadable(text, "appears twice"))
}

test "a mistake in the records is refused, and named" with scenarios {
  with_tool(() => {
    expect_refusal(
      example().with_departure("09-30", "09-23", ["2062-09-25"]),
      "an attendance, notice or confirmation on 2062-09-25 is later than as_of",
    )
    expect_refusal(
      example().with_member("enrollment.courses.0.name", `"Statistics I"`),
      `two courses are named "Statistics I"`,
    )
    expect_refusal(
      example().without_member("enrollment.scales.module"),
      `there's no scale named "module"`,
    )
    expect_refusal(
      example().with_departure("09-30", "09-23", ["09-25"], [("Art", "09-25")]),
      `a confirmation is for "Art", which isn't one of the courses`,
    )
    expect_refusal(
      example().with_member("enrollment.courses.0.tuition", "92233720368547758.07"),
      "the tuition is too large to add up",
    )
    expect_refusal(
      example().with_breaks([("01-01", "12-31"), ("11-21", "11-29")]),
      "no course has a day outside the long breaks",
    )
  })
}

test "a course that's all in a long break is refused, and not refunded" with scenarios {
  input = example()
    .with_another_course(course("Field Week", "11-23", "11-27", 600, "module"))
    .with_departure("12-03", "12-01")
  with_tool(() => expect_refusal(input, `"Field Week" has no day outside the long breaks`))
}

test "an attendance that's mistyped a year early is refused, and not refunded" with scenarios {
  input = example().with_departure("11-16", "2025-11-11")
  message = "the last attendance on 2025-11-11 is before any course begins"
  with_tool(() => expect_refusal(input, message))
}

test "a mistake in an account is refused, whatever the standing" with scenarios {
  pell_twice = [
    `{"aid": [{"name": "Pell", "kind": "grant", "disbursed": 1849},`,
    `{"name": "Pell", "kind": "grant", "pending": 1849}]}`,
  ].join("")
  too_large = `{"fees": 92233720368547758.07}`
  unreadable: List<(Str, Str)> = [
    (`{"aid": [{"name": " ", "kind": "loan"}]}`, `aid[0].name": can't be blank`),
    (`{"aid": [{"name": "Job", "kind": "wage"}]}`, `aid[0].kind": must be`),
    (`{"aid": [{"name": "Pell"}]}`, "kind"),
    (`{"paid": -1}`, `paid": can't be negative`),
    (`{"paid_out": 0.005}`, "must have at most 2 digits after the point"),
    (`{"fee": 1}`, "fee isn't allowed here"),
  ]

  with_tool(() => {
    for input in not_withdrawn() + [example()] {
      expect_refusal(input.with_account(pell_twice), `two awards are named "Pell"`)
      expect_refusal(input.with_account(too_large), "the account's amounts are too large to add up")
      for (account, message) in unreadable {
        expect_unreadable(input.with_account(account).text(), message)
      }
    }
  })
}

test "an account changes nothing for a student who hasn't withdrawn" with scenarios {
  account = `{"fees": 150, "aid": [{"name": "Pell", "kind": "grant", "disbursed": 1849}]}`
  args = each("", "--json")
  with_tool(() => {
    for input in not_withdrawn() {
      expect run_on(input.with_account(account), args)
        == CommandResult { stdout: run_on(input, args).stdout }
    }
  })
}

test "a settlement is the JSON's last member" with scenarios {
  account = [
    `{"fees": 150, "paid": 1950, "aid": [{"name": "Direct loan", "kind": "loan", "pending": 2722},`,
    `{"name": "Pell", "kind": "grant", "disbursed": 200, "pending": 500}]}`,
  ].join("")
  expected = [
    `{"standing":{"status":"withdrew","effective_date":"2026-09-25","total_refund":900.00,`,
    `"courses":[{"course":"Writing","days_completed":19,"days_scheduled":87,`,
    `"refund":900.00,"earned":900.00,"drops":[`,
    `{"on":"2026-08-31","refund":1620.00},{"on":"2026-09-09","refund":900.00},`,
    `{"on":"2026-09-28","refund":450.00},{"on":"2026-10-20","refund":0.00}]}]},`,
    `"days_completed":19,"days_scheduled":87,"settlement":{"percent_earned":21.8,`,
    `"aid_total":3422.00,"aid_earned":746.00,"all_earned_on":"2026-10-29","awards":[`,
    `{"name":"Direct loan","disbursed":0.00,"late":46.00,`,
    `"school_returns":0.00,"student_repays":0.00},`,
    `{"name":"Pell","disbursed":200.00,"late":500.00,`,
    `"school_returns":0.00,"student_repays":0.00}],`,
    `"fees_kept":150.00,"balance":-1600.00}}`,
  ]
  with_tool(() => expect_json(writing_only().with_account(account), expected))
}

test "it has every field, even with no awards and no date" with scenarios {
  input = writing_only().with_departure("08-28", notices: ["08-27"]).with_account(`{}`)
  expected = [
    `{"percent_earned":0.0,"aid_total":0.00,"aid_earned":0.00,"all_earned_on":null,`,
    `"awards":[],"fees_kept":0.00,"balance":0.00}`,
  ].join("")
  with_tool(() => {
    output = run_on(input, "--json").stdout
    expect output.words().list().join("").ends_with("\"settlement\":{expected}}")
  })
}

test "a null account is no account" with scenarios {
  with_tool(() => {
    expect run_on(example().with_account("null"), "--json") == run_command("in --json")
  })
}

test "a student who's shown a refund can owe the school" with scenarios {
  expected = """
    Withdrew, effective 2026-09-25
    Days completed: 19 of 87 scheduled
    Refund due: 1950.70

    Course          Days  Earned  Refund  Refund drops to
    Writing        19/87  900.00  900.00  1620.00 on 2026-08-31
                                          900.00 on 2026-09-09
                                          450.00 on 2026-09-28
                                          0.00 on 2026-10-20
    Statistics I   19/40  450.30  300.20  300.20 on 2026-09-04
                                          0.00 on 2026-09-27
    Statistics II   0/38    0.00  750.50  300.20 on 2026-10-29
                                          0.00 on 2026-11-14

    Aid earned: 21.8%, 780.66 of 3581.00
    All aid is earned from 2026-10-29

    Award        Disbursed  Due late  School returns  Student repays
    Pell           1849.00      0.00          966.68            0.00
    Direct loan    1732.00      0.00         1732.00            0.00

    Fees kept: 150.00
    Student owes the school: 747.98
    """
  with_tool(() => expect_report(settled_example(), expected))
}

test "the student repays what the school doesn't return" with scenarios {
  expected = """
    Withdrew, effective 2026-09-02
    Days completed: 3 of 94 scheduled
    Refund due: 1620.00

    Course   Days  Earned   Refund  Refund drops to
    Writing  3/94  180.00  1620.00  1620.00 on 2026-08-31
                                    900.00 on 2026-09-09
                                    450.00 on 2026-09-28
                                    0.00 on 2026-10-20

    Aid earned: 3.2%, 205.68 of 6427.50
    All aid is earned from 2026-10-29

    Award        Disbursed  Due late  School returns  Student repays
    Pell           2008.07      0.00            0.00         2008.07
    State grant    1000.00      0.00            0.00            0.00
    Direct loan    1900.00      0.00         1815.24           84.76
    Book grant     1519.43      0.00            0.00            0.00

    Fees kept: 75.25
    Student owes the school: 195.24
    """
  account = [
    `{"fees": 75.25, "paid_out": 4552.25, "aid": [`,
    `{"name": "Pell", "kind": "grant", "disbursed": 2008.07},`,
    `{"name": "State grant", "kind": "grant", "disbursed": 1000},`,
    `{"name": "Direct loan", "kind": "loan", "disbursed": 1900},`,
    `{"name": "Book grant", "kind": "grant", "disbursed": 1519.43}]}`,
  ].join("")
  input = writing_only().with_departure("09-04", "09-02", ["09-02"]).with_account(account)
  with_tool(() => expect_report(input, expected))
}

// A student with one loan and a term of 90 days, as of October 28.
fn borrower(attended: Str) -> Input {
  writing_only()
    .with_leaves([("09-14", "09-17")])
    .with_departure("10-28", attended)
    .with_account(`{"aid": [{"name": "Direct loan", "kind": "loan", "disbursed": 1800}]}`)
}

test "exactly 60 percent of the term earns 60 percent" with scenarios {
  expected = """
    Withdrew, effective 2026-10-27
    Days completed: 54 of 90 scheduled
    Refund due: 0.00

    Course    Days   Earned  Refund  Refund drops to
    Writing  54/90  1800.00    0.00  1620.00 on 2026-08-31
                                     900.00 on 2026-09-09
                                     450.00 on 2026-09-26
                                     0.00 on 2026-10-19

    Aid earned: 60.0%, 1080.00 of 1800.00
    All aid is earned from 2026-10-28

    Award        Disbursed  Due late  School returns  Student repays
    Direct loan    1800.00      0.00          720.00            0.00

    Fees kept: 0.00
    Student owes the school: 720.00
    """
  with_tool(() => expect_report(borrower("10-27"), expected))
}

test "one more day earns it all" with scenarios {
  expected = """
    Withdrew, effective 2026-10-28
    Days completed: 55 of 90 scheduled
    Refund due: 0.00

    Course    Days   Earned  Refund  Refund drops to
    Writing  55/90  1800.00    0.00  1620.00 on 2026-08-31
                                     900.00 on 2026-09-09
                                     450.00 on 2026-09-26
                                     0.00 on 2026-10-19

    Aid earned: 100.0%, 1800.00 of 1800.00
    All aid is earned from 2026-10-28

    Award        Disbursed  Due late  School returns  Student repays
    Direct loan    1800.00      0.00            0.00            0.00

    Fees kept: 0.00
    Nothing is owed
    """
  with_tool(() => expect_report(borrower("10-28"), expected))
}

test "all aid goes back for a student who never attended" with scenarios {
  expected = """
    Withdrew, effective 2026-08-27
    Days completed: 0 of 94 scheduled
    Refund due: 3301.00

    Course         Days  Earned   Refund  Refund drops to
    Writing        0/94    0.00  1800.00  1620.00 on 2026-08-31
                                          900.00 on 2026-09-09
                                          450.00 on 2026-09-28
                                          0.00 on 2026-10-20
    Statistics I   0/47    0.00   750.50  300.20 on 2026-09-04
                                          0.00 on 2026-09-27
    Statistics II  0/38    0.00   750.50  300.20 on 2026-10-29
                                          0.00 on 2026-11-14

    Aid earned: 0.0%, 0.00 of 5429.50

    Award        Disbursed  Due late  School returns  Student repays
    Pell           3697.50      0.00         3697.50            0.00
    Direct loan       0.00      0.00            0.00            0.00

    Fees kept: 0.00
    School owes the student: 200.00
    """
  account = [
    `{"fees": 150, "paid": 500, "paid_out": 300, "aid": [`,
    `{"name": "Pell", "kind": "grant", "disbursed": 3697.5},`,
    `{"name": "Direct loan", "kind": "loan", "pending": 1732}]}`,
  ].join("")
  input = example().with_departure("08-28", notices: ["08-27"]).with_account(account)
  with_tool(() => expect_report(input, expected))
}

test "without awards, only the fees and the balance follow the courses" with scenarios {
  settled = "Fees kept: 150.00\nSchool owes the student: 1950.70"
  input = example().with_account(`{"fees": 150, "paid": 3451}`)
  with_tool(() => expect_report(input, "{run_command("in").stdout}\n{settled}"))
}

test "an award's name can't add a line to the report" with scenarios {
  forged = settled_example().with_member("account.aid.0.name", `"Pell\nNothing is owed"`)
  with_tool(() => {
    expect run_on(forged).stdout.lines().size == run_on(settled_example()).stdout.lines().size
  })
}

test "a mistake in a trial is refused, whatever the standing" with scenarios {
  with_tool(() => {
    for input in not_withdrawn() + [example()] {
      expect_refusal(
        input.with_trial("Statistics II", "38"),
        `the trial of "Statistics II" must be shorter than the course`,
      )

      for (days, message) in [("-1", "must be at least 0"), ("1.5", "must be a whole number")] {
        text = input.with_trial("Writing", days).text()
        expect_unreadable(text, "courses[0].trial_days\": {message}")
      }
    }
  })
}

test "a course is free on the last day of its trial" with scenarios {
  expected = """
    Withdrew, effective 2026-11-01
    Days completed: 56 of 87 scheduled
    Refund due: 750.50

    Course          Days   Earned  Refund  Refund drops to
    Writing        56/87  1800.00    0.00  1620.00 on 2026-08-31
                                           900.00 on 2026-09-09
                                           450.00 on 2026-09-28
                                           0.00 on 2026-10-20
    Statistics I   40/40   750.50    0.00  300.20 on 2026-09-04
                                           0.00 on 2026-09-27
    Statistics II   7/38     0.00  750.50  300.20 on 2026-11-02
                                           0.00 on 2026-11-14
    """
  input = example().with_trial("Statistics II", "7").with_departure("11-04", "11-01", ["11-01"])
  with_tool(() => expect_report(input, expected))
}

test "a day later its scale applies, and a trial can't make a scale worse" with scenarios {
  expected = """
    Withdrew, effective 2026-11-02
    Days completed: 57 of 87 scheduled
    Refund due: 300.20

    Course          Days   Earned  Refund  Refund drops to
    Writing        57/87  1800.00    0.00  1620.00 on 2026-08-31
                                           900.00 on 2026-09-09
                                           450.00 on 2026-09-28
                                           0.00 on 2026-10-20
    Statistics I   40/40   750.50    0.00  300.20 on 2026-09-04
                                           0.00 on 2026-09-27
    Statistics II   8/38   450.30  300.20  300.20 on 2026-11-02
                                           0.00 on 2026-11-14
    """
  input = example()
    .with_trial("Writing", "0")
    .with_trial("Statistics I", "2")
    .with_trial("Statistics II", "7")
    .with_departure("11-05", "11-02", ["11-02"])
  with_tool(() => expect_report(input, expected))
}

test "a trial changes the total and the balance, but not the aid" with scenarios {
  expected = """
    Withdrew, effective 2026-09-25
    Days completed: 19 of 87 scheduled
    Refund due: 2850.70

    Course          Days  Earned   Refund  Refund drops to
    Writing        19/87    0.00  1800.00  900.00 on 2026-09-27
                                           450.00 on 2026-09-28
                                           0.00 on 2026-10-20
    Statistics I   19/40  450.30   300.20  300.20 on 2026-09-04
                                           0.00 on 2026-09-27
    Statistics II   0/38    0.00   750.50  300.20 on 2026-10-29
                                           0.00 on 2026-11-14

    Aid earned: 21.8%, 780.66 of 3581.00
    All aid is earned from 2026-10-29

    Award        Disbursed  Due late  School returns  Student repays
    Pell           1849.00      0.00          966.68            0.00
    Direct loan    1732.00      0.00         1732.00            0.00

    Fees kept: 150.00
    School owes the student: 152.02
    """
  with_tool(() => expect_report(settled_example().with_trial("Writing", "20"), expected))
}

test "a trial waits out a long break, and may last to its course's last day" with scenarios {
  expected = """
    Withdrew, effective 2026-12-01
    Days completed: 77 of 87 scheduled
    Refund due: 1150.50

    Course          Days   Earned  Refund  Refund drops to
    Writing        77/87  1800.00    0.00  1620.00 on 2026-08-31
                                           900.00 on 2026-09-09
                                           450.00 on 2026-09-28
                                           0.00 on 2026-10-20
    Statistics I   40/40   750.50    0.00  300.20 on 2026-09-04
                                           0.00 on 2026-09-27
    Statistics II  28/38     0.00  750.50  0.00 on 2026-12-11
    Seminar         7/17     0.00  400.00  160.00 on 2026-12-02
                                           0.00 on 2026-12-03
    """
  input = example()
    .with_another_course(course("Seminar", "11-16", "12-11", 400, "module"))
    .with_trial("Seminar", "7")
    .with_trial("Statistics II", "37")
    .with_departure("12-04", "12-01", ["12-01"])
  with_tool(() => expect_report(input, expected))
}

test "a trial is of the course's own days, but the days shown are its scale's" with scenarios {
  scale = [
    `{"steps": [{"through_percent": 5, "refund_percent": 100},`,
    `{"through_percent": 25, "refund_percent": 50}]}`,
  ].join("")
  input = writing_only()
    .with_member("enrollment.scales.lab", scale)
    .with_another_course(course("Lab", "09-03", "12-11", 600, "lab"))
    .with_trial("Lab", "7")
    .with_departure("09-12", "09-09", ["09-09"])
  expected = [
    `{"standing":{"status":"withdrew","effective_date":"2026-09-09","total_refund":1500.00,`,
    `"courses":[{"course":"Writing","days_completed":10,"days_scheduled":94,`,
    `"refund":900.00,"earned":900.00,"drops":[`,
    `{"on":"2026-08-31","refund":1620.00},{"on":"2026-09-09","refund":900.00},`,
    `{"on":"2026-09-28","refund":450.00},{"on":"2026-10-20","refund":0.00}]},`,
    `{"course":"Lab","days_completed":10,"days_scheduled":94,`,
    `"refund":600.00,"earned":0.00,"drops":[`,
    `{"on":"2026-09-10","refund":300.00},{"on":"2026-09-28","refund":0.00}]}]},`,
    `"days_completed":10,"days_scheduled":94}`,
  ]
  with_tool(() => expect_json(input, expected))
}

test "a trial never ends if the rest of its course is in a leave" with scenarios {
  expected = """
    Withdrew, effective 2026-10-22
    Days completed: 10 of 51 scheduled
    Refund due: 2401.00

    Course          Days  Earned  Refund  Refund drops to
    Writing        10/51  900.00  900.00  1620.00 on 2026-08-31
                                          900.00 on 2026-10-19
                                          450.00 on 2026-10-25
                                          0.00 on 2026-11-07
    Statistics I    6/47    0.00  750.50  (never drops)
    Statistics II   0/38    0.00  750.50  300.20 on 2026-10-29
                                          0.00 on 2026-11-14
    """
  input = example()
    .with_trial("Statistics I", "7")
    .with_leaves([("09-06", "10-18")])
    .with_departure("10-25", "10-22", ["10-22"])
  with_tool(() => expect_report(input, expected))
}

// Module B's first date is October 19, but its first meeting day is October 26.
fn b_opens_in_a_break(as_of: Str, attended: Str) -> Input {
  two_modules("10-19", "12-11")
    .with_breaks([("10-17", "10-25")])
    .with_departure(as_of, attended, confirmed: [("B", "10-20")])
}

test "a module that opens in a break is still ahead after a late exam" with scenarios {
  expected = """
    Not withdrawn: between modules, and due back for B by 2026-10-26
    Days completed: 47 of 94 scheduled
    """
  input = each(b_opens_in_a_break("10-22", "10-19"), b_opens_in_a_break("10-26", "10-25"))
  with_tool(() => expect_report(input, expected))
}

test "a student who stops on its first meeting day has begun it" with scenarios {
  expected = """
    Withdrew, effective 2026-10-26
    Days completed: 48 of 94 scheduled
    Refund due: 750.00

    Course   Days  Earned  Refund  Refund drops to
    A       47/47  750.00    0.00  0.00 on 2026-09-04
    B        1/47    0.00  750.00  0.00 on 2026-10-30
    """
  with_tool(() => expect_report(b_opens_in_a_break("10-26", "10-26"), expected))
}

test "a notice after the term is refused, and doesn't wipe out the refund" with scenarios {
  input = example().with_departure("2027-01-06", "09-23", ["2027-01-05"])
  with_tool(() => expect_refusal(input, "the notice on 2027-01-05 is after every course has ended"))
}

test "it's accepted from a student who finished" with scenarios {
  expected = "Not withdrawn: finished the term\nDays completed: 87 of 87 scheduled"
  input = example().with_departure("2027-01-06", "12-11", ["2027-01-05"])
  with_tool(() => expect_report(input, expected))
}

test "and from one who never came back from a leave" with scenarios {
  expected = """
    Withdrew, effective 2026-12-15
    Days completed: 86 of 94 scheduled
    Refund due: 0.00

    Course          Days   Earned  Refund  Refund drops to
    Writing        86/94  1800.00    0.00  1620.00 on 2026-08-31
                                           900.00 on 2026-09-09
                                           450.00 on 2026-09-23
                                           0.00 on 2026-10-17
    Statistics I   47/47   750.50    0.00  300.20 on 2026-09-04
                                           0.00 on 2026-09-23
    Statistics II  30/38   750.50    0.00  300.20 on 2026-10-29
                                           0.00 on 2026-11-14
    """
  input =
    example().with_leaves([("12-04", "12-20")]).with_departure("2027-01-06", "12-03", ["12-15"])
  with_tool(() => expect_report(input, expected))
}

test "a late exam doesn't stretch the allowed gap" with scenarios {
  expected = """
    Withdrew, effective 2026-10-19
    Days completed: 47 of 63 scheduled
    Refund due: 750.00

    Course   Days  Earned  Refund  Refund drops to
    A       47/47  750.00    0.00  0.00 on 2026-09-04
    B        0/16    0.00  750.00  0.00 on 2026-12-04
    """
  input =
    two_modules("12-03", "12-18").with_departure("10-25", "10-19", confirmed: [("B", "10-21")])
  with_tool(() => expect_report(input, expected))
}

test "nor does attending in the break that the later module opens in" with scenarios {
  expected = """
    Withdrew, effective 2026-12-03
    Days completed: 47 of 59 scheduled
    Refund due: 750.00

    Course   Days  Earned  Refund  Refund drops to
    A       47/47  750.00    0.00  0.00 on 2026-09-04
    B        0/12    0.00  750.00  0.00 on 2026-12-08
    """
  input = two_modules("12-03", "12-18")
    .with_breaks([("11-30", "12-06")])
    .with_departure("12-04", "12-03", confirmed: [("B", "10-21")])
  with_tool(() => expect_report(input, expected))
}

test "a student whose leave takes up a confirmed module is due when it ends" with scenarios {
  expected = """
    Not withdrawn: between modules, and due back for Statistics II by 2026-12-11
    Days completed: 47 of 94 scheduled
    """
  input = example()
    .with_leaves([("10-17", "12-11")])
    .with_departure("10-20", "10-16", confirmed: [("Statistics II", "10-16")])
  with_tool(() => expect_report(input, expected))
}

test "a missing file or a wrong option exits with 2" with scenarios {
  with_tool(() => {
    expect run_command("x")
      == CommandResult { exit_code: 2, stderr: "tuition: \"x\": no such file or folder\n" }
    expect run_command("--wrong").exit_code == 2
  })
}
