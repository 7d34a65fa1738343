// These tests run the real main on a simulated machine.
import server/scenarios { CommandResult, run_command }

const example: Str = embed "../examples/withdrawal.json"
const settled_example: Str = embed "../examples/settled.json"

const example_dates = `"2026-09-30", "last_attendance": "2026-09-23", "notices": ["2026-09-25"]`

const confirmed = `"confirmations": [{"course": "Statistics II", "on": "2026-09-25"}], "notices"`

fn with_tool(scene: fn()) {
  scenarios.run(main, autostart: false, files: [("in", example)], scene)
}

test "a withdrawal is read from a file or from standard input" with scenarios {
  with_tool(() => {
    result = run_command("in --json")
    expect result == run_command("--json", input: example)
    expect result.exit_code == 0 and result.stderr == ""
    expect result.stdout
      == json.pretty(
        [
          `{"standing":{"status":"withdrew","effective_date":"2026-09-25","total_refund":1950.70,`,
          `"courses":[{"course":"Writing","days_completed":19,"days_scheduled":87,`,
          `"refund":900.00,"earned":900.00,"drops":[`,
          `{"on":"2026-08-31","refund":1620.00},{"on":"2026-09-09","refund":900.00},`,
          `{"on":"2026-09-28","refund":450.00},{"on":"2026-10-20","refund":0.00}]},`,
          `{"course":"Statistics I","days_completed":19,"days_scheduled":40,`,
          `"refund":300.20,"earned":450.30,"drops":[`,
          `{"on":"2026-09-04","refund":300.20},{"on":"2026-09-27","refund":0.00}]},`,
          `{"course":"Statistics II","days_completed":0,"days_scheduled":38,`,
          `"refund":750.50,"earned":0.00,"drops":[`,
          `{"on":"2026-10-29","refund":300.20},{"on":"2026-11-14","refund":0.00}]}]},`,
          `"days_completed":19,"days_scheduled":87}`,
        ].join("")
      ) + "\n"
  })
}

test "without --json, the report is for a person" with scenarios {
  expected = """
    Withdrew, effective 2026-09-25
    Days completed: 19 of 87 scheduled
    Refund due: 1950.70

    Course          Days  Earned  Refund  Refund drops to
    Writing        19/87  900.00  900.00  1620.00 on 2026-08-31
                                          900.00 on 2026-09-09
                                          450.00 on 2026-09-28
                                          0.00 on 2026-10-20
    Statistics I   19/40  450.30  300.20  300.20 on 2026-09-04
                                          0.00 on 2026-09-27
    Statistics II   0/38    0.00  750.50  300.20 on 2026-10-29
                                          0.00 on 2026-11-14
    """
  with_tool(() => {
    expect run_command("in") == CommandResult { stdout: expected + "\n" }
  })
}

test "a student between modules has no refunds" with scenarios {
  with_tool(() => {
    expect run_command("--json", input: example.replace(`"notices"`, confirmed)).stdout
      == json.pretty(
        [
          `{"standing":{"status":"between_modules","course":"Statistics II","return_by":"2026-10-26"},`,
          `"days_completed":19,"days_scheduled":87}`,
        ].join("")
      ) + "\n"
  })
}

test "a student on leave, or one who finished, has no refunds" with scenarios {
  with_tool(() => {
    away = example_on("09-15", "09-11")
    expect run_command("--json", input: away).stdout
      == json.pretty(
        [
          `{"standing":{"status":"on_leave","return_by":"2026-09-21"},`,
          `"days_completed":12,"days_scheduled":94}`,
        ].join("")
      ) + "\n"

    done = example_on("12-11", "12-11")
    expect run_command("--json", input: done).stdout
      == json.pretty(`{"standing":{"status":"finished"},"days_completed":87,"days_scheduled":87}`)
        + "\n"
  })
}

// The example, for a student who last attended on another day of 2026 and has given no notice.
fn example_on(as_of: Str, attended: Str) -> Text {
  example.replace(example_dates, "\"2026-{as_of}\", \"last_attendance\": \"2026-{attended}\"")
}

fn with_leaves(input: Str, leaves: [(Str, Str)]) -> Text {
  spans = leaves.map(((first, last)) => "\{\"first\": \"{first}\", \"last\": \"{last}\"}")
  input.replace(`{"first": "2026-09-14", "last": "2026-09-20"}`, spans.join(", "))
}

fn expect_report(input: Str, report: Str) {
  expect run_command("", input: input) == CommandResult { stdout: "{report}\n" }
}

test "a leave long after the student stopped coming doesn't undo their withdrawal" with scenarios {
  expected = """
    Withdrew, effective 2026-09-01
    Days completed: 2 of 94 scheduled
    Refund due: 3121.00

    Course         Days  Earned   Refund  Refund drops to
    Writing        2/94  180.00  1620.00  1620.00 on 2026-08-31
                                          900.00 on 2026-09-09
                                          450.00 on 2026-09-23
                                          0.00 on 2026-10-17
    Statistics I   2/47    0.00   750.50  300.20 on 2026-09-04
                                          0.00 on 2026-09-23
    Statistics II  0/38    0.00   750.50  300.20 on 2026-10-29
                                          0.00 on 2026-11-19
    """
  input = with_leaves(example_on(each("10-15", "11-05"), "09-01"), [("2026-11-01", "2026-11-10")])
  with_tool(() => expect_report(input, expected))
}

test "a student who misses at most six days before a leave is already on it" with scenarios {
  due = "Not withdrawn: on leave, and due back by 2026-09-21"
  with_tool(() => {
    expect_report(example_on("09-12", "09-11"), "{due}\nDays completed: 12 of 94 scheduled")
    expect_report(example_on("09-10", "09-04"), "{due}\nDays completed: 5 of 94 scheduled")
  })
}

test "one who misses seven has withdrawn, even during the leave" with scenarios {
  expected = """
    Withdrew, effective 2026-09-03
    Days completed: 4 of 94 scheduled
    Refund due: 3121.00

    Course         Days  Earned   Refund  Refund drops to
    Writing        4/94  180.00  1620.00  1620.00 on 2026-08-31
                                          900.00 on 2026-09-09
                                          450.00 on 2026-09-28
                                          0.00 on 2026-10-20
    Statistics I   4/47    0.00   750.50  300.20 on 2026-09-04
                                          0.00 on 2026-09-27
    Statistics II  0/38    0.00   750.50  300.20 on 2026-10-29
                                          0.00 on 2026-11-14
    """
  with_tool(() => expect_report(example_on("09-16", "09-03"), expected))
}

test "a student with a weekend between two leaves is due back after the second" with scenarios {
  expected = """
    Not withdrawn: on leave, and due back by 2026-09-26
    Days completed: 12 of 94 scheduled
    """
  leaves = [("2026-09-14", "2026-09-18"), ("2026-09-21", "2026-09-25")]
  with_tool(() => expect_report(with_leaves(example_on("09-12", "09-11"), leaves), expected))
}

test "a leave that begins after the last meeting day holds nothing off" with scenarios {
  expected = """
    Withdrew, effective 2026-12-09
    Days completed: 92 of 94 scheduled
    Refund due: 0.00

    Course          Days   Earned  Refund  Refund drops to
    Writing        92/94  1800.00    0.00  1620.00 on 2026-08-31
                                           900.00 on 2026-09-09
                                           450.00 on 2026-09-23
                                           0.00 on 2026-10-17
    Statistics I   47/47   750.50    0.00  300.20 on 2026-09-04
                                           0.00 on 2026-09-23
    Statistics II  36/38   750.50    0.00  300.20 on 2026-10-29
                                           0.00 on 2026-11-14
    """
  input = with_leaves(example_on("12-16", "12-09"), [("2026-12-14", "2027-01-20")])
  with_tool(() => expect_report(input, expected))
}

test "a student who gave notice and then came to class can still go on leave" with scenarios {
  expected = """
    Not withdrawn: on leave, and due back by 2026-09-21
    Days completed: 12 of 94 scheduled
    """
  notice = `"notices": ["2026-09-01"], "as_of"`
  with_tool(() => expect_report(example_on("09-16", "09-11").replace(`"as_of"`, notice), expected))
}

// The report on a student who finished a module on January 31, and confirmed one that begins on
// `next`. The first module has a break of four days and one of five.
fn report_with(next: Str, settings: Str = "") -> Text {
  input = """
    \{"enrollment": \{{settings} "scales": \{"s": \{"steps": []}},
      "courses": [
        \{"name": "A", "tuition": 1, "scale": "s",
          "dates": \{"first": "2026-01-01", "last": "2026-01-31"}},
        \{"name": "B", "tuition": 1, "scale": "s",
          "dates": \{"first": "{next}", "last": "2026-03-31"}}],
      "breaks": [\{"first": "2026-01-05", "last": "2026-01-08"},
        \{"first": "2026-01-12", "last": "2026-01-16"}]},
     "departure": \{"as_of": "2026-02-01", "last_attendance": "2026-01-31",
      "confirmations": [\{"course": "B", "on": "2026-01-31"}]}}
    """
  run_command("", input: input).stdout
}

test "the allowed gap is 45 days, unless the records give another" with scenarios {
  with_tool(() => {
    expect report_with("2026-03-17").starts_with("Not withdrawn: between modules")
    expect report_with("2026-03-18").starts_with("Withdrew, effective 2026-01-31")
    expect report_with("2026-03-18", `"allowed_gap_days": 46,`)
      .starts_with("Not withdrawn: between modules")
  })
}

test "a break is long from 5 days, unless the records give another length" with scenarios {
  with_tool(() => {
    expect report_with("2026-03-31").contains("26 of 27 scheduled")
    expect report_with("2026-03-31", `"long_break_days": 4,`).contains("22 of 23 scheduled")
    expect report_with("2026-03-31", `"long_break_days": 6,`).contains("31 of 32 scheduled")
  })
}

// Expects the example to be refused, with this in the message, once `from` is changed to `to`.
fn expect_refusal(from: Str, to: Str, message: Str) {
  result = run_command("", input: example.replace(from, to))
  expect result.exit_code == 1 and result.stdout == ""
  expect result.stderr.contains(message)
}

test "a mistake in the records is refused, and named" with scenarios {
  with_tool(() => {
    expect_refusal("2026-10-16", "2026-01-16", `courses[1].dates": ends before it begins`)
    expect_refusal("2026-09-30", "2026-09-31", `as_of": must be a date`)
    expect_refusal("2026-09-25", "2062-09-25", "on 2062-09-25 is later than as_of")
    expect_refusal("750.50", "750.505", "must have at most 2 digits after the point")
    expect_refusal("1800", "-1", `tuition": can't be negative`)
    expect_refusal("Writing", " ", `name": can't be blank`)
    expect_refusal("Writing", "Statistics I", `two courses are named "Statistics I"`)
    expect_refusal(`"refund_percent": 25`, `"refund_percent": 55`, "and refund no more")
    expect_refusal(`"refund_percent": 100`, `"refund_percent": 101`, "must be from 0 to 100")
    expect_refusal(`"leaves"`, `"leave"`, "leave isn't allowed here")
    expect_refusal(`"module": {`, `"semester": {`, "appears twice")
    expect_refusal(`"module": {`, `"short": {`, `there's no scale named "module"`)
    expect_refusal(
      `"notices"`,
      confirmed.replace("Statistics II", "Art"),
      `for "Art", which isn't one of`,
    )
    expect_refusal("1800", "92233720368547758.07", "the tuition is too large to add up")
    expect_refusal(
      `"2026-09-05", "last": "2026-09-07"`,
      `"2026-01-01", "last": "2026-12-31"`,
      "no course has a day outside the long breaks",
    )
    expect_refusal(
      `"leaves"`,
      `"long_break_days": 0, "leaves"`,
      `long_break_days": must be at least 1`,
    )
    expect_refusal(
      `"leaves"`,
      `"allowed_gap_days": -1, "leaves"`,
      `allowed_gap_days": must be at least 0`,
    )
    expect_refusal(
      `, "last_attendance": "2026-09-23", "notices": ["2026-09-25"]`,
      "",
      "needs a last attendance or a notice",
    )
  })
}

test "a course that's all in a long break is refused, and not refunded" with scenarios {
  courses = [
    `"scale": "module"}, {"name": "Field Week", "tuition": 600, "scale": "module",`,
    `"dates": {"first": "2026-11-23", "last": "2026-11-27"}}]`,
  ].join("")
  input = example_on("12-03", "12-01").replace("\"scale\": \"module\"}\n    ]", courses)
  with_tool(() => {
    expect run_command("", input: input) == CommandResult {
      exit_code: 1,
      stderr: "tuition: \"Field Week\" has no day outside the long breaks\n",
    }
  })
}

test "an attendance that's mistyped a year early is refused, and not refunded" with scenarios {
  input = example_on("11-16", "11-11").replace("2026-11-11", "2025-11-11")
  with_tool(() => {
    expect run_command("", input: input) == CommandResult {
      exit_code: 1,
      stderr: "tuition: the last attendance on 2025-11-11 is before any course begins\n",
    }
  })
}

fn with_account(input: Str, account: Str) -> Text {
  input.replace(`"departure"`, "\"account\": {account}, \"departure\"")
}

// The example's student when they're on leave, between modules and finished.
fn not_withdrawn() -> List<Text> {
  [
    example_on("09-15", "09-11"),
    example.replace(`"notices"`, confirmed),
    example_on("12-14", "12-11"),
  ]
}

test "a mistake in an account is refused, whatever the standing" with scenarios {
  pell = `{"name": "Pell", "kind": "grant", "disbursed": 1849}`
  again = `{"name": "Pell", "kind": "grant", "pending": 1849}`
  mistakes: List<(Text, Text)> = [
    ("\{\"aid\": [{pell}, {again}]}", `two awards are named "Pell"`),
    (`{"aid": [{"name": " ", "kind": "loan"}]}`, `aid[0].name": can't be blank`),
    (`{"aid": [{"name": "Job", "kind": "wage"}]}`, `aid[0].kind": must be`),
    (`{"aid": [{"name": "Pell"}]}`, "kind"),
    (`{"fees": 92233720368547758.07}`, "the account's amounts are too large to add up"),
    (`{"paid": -1}`, `paid": can't be negative`),
    (`{"paid_out": 0.005}`, "must have at most 2 digits after the point"),
    (`{"fee": 1}`, "fee isn't allowed here"),
  ]

  with_tool(() => {
    for input in not_withdrawn() + [example] {
      for (account, message) in mistakes {
        result = run_command("", input: with_account(input, account))
        expect result.exit_code == 1 and result.stdout == ""
        expect result.stderr.contains(message)
      }
    }
  })
}

test "an account changes nothing for a student who hasn't withdrawn" with scenarios {
  account = `{"fees": 150, "aid": [{"name": "Pell", "kind": "grant", "disbursed": 1849}]}`
  args = each("", "--json")
  with_tool(() => {
    for input in not_withdrawn() {
      expect run_command(args, input: with_account(input, account))
        == CommandResult { stdout: run_command(args, input: input).stdout }
    }
  })
}

// The example with only its full-term course, for a student with other dates.
fn writing_only(dates: Str = example_dates) -> Text {
  example.lines()
    .filter(line => not line.contains("Statistics"))
    .join("\n")
    .replace(`"scale": "semester"},`, `"scale": "semester"}`)
    .replace(example_dates, dates)
}

test "a settlement is the JSON's last member" with scenarios {
  account = [
    `{"fees": 150, "paid": 1950, "aid": [{"name": "Direct loan", "kind": "loan", "pending": 2722},`,
    `{"name": "Pell", "kind": "grant", "disbursed": 200, "pending": 500}]}`,
  ].join("")
  expected = [
    `{"standing":{"status":"withdrew","effective_date":"2026-09-25","total_refund":900.00,`,
    `"courses":[{"course":"Writing","days_completed":19,"days_scheduled":87,`,
    `"refund":900.00,"earned":900.00,"drops":[`,
    `{"on":"2026-08-31","refund":1620.00},{"on":"2026-09-09","refund":900.00},`,
    `{"on":"2026-09-28","refund":450.00},{"on":"2026-10-20","refund":0.00}]}]},`,
    `"days_completed":19,"days_scheduled":87,"settlement":{"percent_earned":21.8,`,
    `"aid_total":3422.00,"aid_earned":746.00,"all_earned_on":"2026-10-29","awards":[`,
    `{"name":"Direct loan","disbursed":0.00,"late":46.00,`,
    `"school_returns":0.00,"student_repays":0.00},`,
    `{"name":"Pell","disbursed":200.00,"late":500.00,`,
    `"school_returns":0.00,"student_repays":0.00}],`,
    `"fees_kept":150.00,"balance":-1600.00}}`,
  ].join("")
  with_tool(() => {
    expect run_command("--json", input: with_account(writing_only(), account))
      == CommandResult { stdout: json.pretty(expected) + "\n" }
  })
}

test "it has every field, even with no awards and no date" with scenarios {
  input = with_account(writing_only(`"2026-08-28", "notices": ["2026-08-27"]`), "\{}")
  expected = [
    `{"percent_earned":0.0,"aid_total":0.00,"aid_earned":0.00,"all_earned_on":null,`,
    `"awards":[],"fees_kept":0.00,"balance":0.00}`,
  ].join("")
  with_tool(() => {
    output = run_command("--json", input: input).stdout
    expect output.words().list().join("").ends_with("\"settlement\":{expected}}")
  })
}

test "a null account is no account" with scenarios {
  with_tool(() => {
    expect run_command("--json", input: with_account(example, "null")) == run_command("in --json")
  })
}

test "a student who's shown a refund can owe the school" with scenarios {
  expected = """
    Withdrew, effective 2026-09-25
    Days completed: 19 of 87 scheduled
    Refund due: 1950.70

    Course          Days  Earned  Refund  Refund drops to
    Writing        19/87  900.00  900.00  1620.00 on 2026-08-31
                                          900.00 on 2026-09-09
                                          450.00 on 2026-09-28
                                          0.00 on 2026-10-20
    Statistics I   19/40  450.30  300.20  300.20 on 2026-09-04
                                          0.00 on 2026-09-27
    Statistics II   0/38    0.00  750.50  300.20 on 2026-10-29
                                          0.00 on 2026-11-14

    Aid earned: 21.8%, 780.66 of 3581.00
    All aid is earned from 2026-10-29

    Award        Disbursed  Due late  School returns  Student repays
    Pell           1849.00      0.00          966.68            0.00
    Direct loan    1732.00      0.00         1732.00            0.00

    Fees kept: 150.00
    Student owes the school: 747.98
    """
  with_tool(() => expect_report(settled_example, expected))
}

test "the student repays what the school doesn't return" with scenarios {
  expected = """
    Withdrew, effective 2026-09-02
    Days completed: 3 of 94 scheduled
    Refund due: 1620.00

    Course   Days  Earned   Refund  Refund drops to
    Writing  3/94  180.00  1620.00  1620.00 on 2026-08-31
                                    900.00 on 2026-09-09
                                    450.00 on 2026-09-28
                                    0.00 on 2026-10-20

    Aid earned: 3.2%, 205.68 of 6427.50
    All aid is earned from 2026-10-29

    Award        Disbursed  Due late  School returns  Student repays
    Pell           2008.07      0.00            0.00         2008.07
    State grant    1000.00      0.00            0.00            0.00
    Direct loan    1900.00      0.00         1815.24           84.76
    Book grant     1519.43      0.00            0.00            0.00

    Fees kept: 75.25
    Student owes the school: 195.24
    """
  account = [
    `{"fees": 75.25, "paid_out": 4552.25, "aid": [`,
    `{"name": "Pell", "kind": "grant", "disbursed": 2008.07},`,
    `{"name": "State grant", "kind": "grant", "disbursed": 1000},`,
    `{"name": "Direct loan", "kind": "loan", "disbursed": 1900},`,
    `{"name": "Book grant", "kind": "grant", "disbursed": 1519.43}]}`,
  ].join("")
  dates = `"2026-09-04", "last_attendance": "2026-09-02", "notices": ["2026-09-02"]`
  input = with_account(writing_only(dates), account)
  with_tool(() => expect_report(input, expected))
}

// A student with one loan and a term of 90 days, who last attended on a day in October.
fn borrower(attended: Str) -> Text {
  input = writing_only("\"2026-10-28\", \"last_attendance\": \"2026-10-{attended}\"")
  account = `{"aid": [{"name": "Direct loan", "kind": "loan", "disbursed": 1800}]}`
  with_account(with_leaves(input, [("2026-09-14", "2026-09-17")]), account)
}

test "exactly 60 percent of the term earns 60 percent" with scenarios {
  expected = """
    Withdrew, effective 2026-10-27
    Days completed: 54 of 90 scheduled
    Refund due: 0.00

    Course    Days   Earned  Refund  Refund drops to
    Writing  54/90  1800.00    0.00  1620.00 on 2026-08-31
                                     900.00 on 2026-09-09
                                     450.00 on 2026-09-26
                                     0.00 on 2026-10-19

    Aid earned: 60.0%, 1080.00 of 1800.00
    All aid is earned from 2026-10-28

    Award        Disbursed  Due late  School returns  Student repays
    Direct loan    1800.00      0.00          720.00            0.00

    Fees kept: 0.00
    Student owes the school: 720.00
    """
  with_tool(() => expect_report(borrower("27"), expected))
}

test "one more day earns it all" with scenarios {
  expected = """
    Withdrew, effective 2026-10-28
    Days completed: 55 of 90 scheduled
    Refund due: 0.00

    Course    Days   Earned  Refund  Refund drops to
    Writing  55/90  1800.00    0.00  1620.00 on 2026-08-31
                                     900.00 on 2026-09-09
                                     450.00 on 2026-09-26
                                     0.00 on 2026-10-19

    Aid earned: 100.0%, 1800.00 of 1800.00
    All aid is earned from 2026-10-28

    Award        Disbursed  Due late  School returns  Student repays
    Direct loan    1800.00      0.00            0.00            0.00

    Fees kept: 0.00
    Nothing is owed
    """
  with_tool(() => expect_report(borrower("28"), expected))
}

test "all aid goes back for a student who never attended" with scenarios {
  expected = """
    Withdrew, effective 2026-08-27
    Days completed: 0 of 94 scheduled
    Refund due: 3301.00

    Course         Days  Earned   Refund  Refund drops to
    Writing        0/94    0.00  1800.00  1620.00 on 2026-08-31
                                          900.00 on 2026-09-09
                                          450.00 on 2026-09-28
                                          0.00 on 2026-10-20
    Statistics I   0/47    0.00   750.50  300.20 on 2026-09-04
                                          0.00 on 2026-09-27
    Statistics II  0/38    0.00   750.50  300.20 on 2026-10-29
                                          0.00 on 2026-11-14

    Aid earned: 0.0%, 0.00 of 5429.50

    Award        Disbursed  Due late  School returns  Student repays
    Pell           3697.50      0.00         3697.50            0.00
    Direct loan       0.00      0.00            0.00            0.00

    Fees kept: 0.00
    School owes the student: 200.00
    """
  account = [
    `{"fees": 150, "paid": 500, "paid_out": 300, "aid": [`,
    `{"name": "Pell", "kind": "grant", "disbursed": 3697.5},`,
    `{"name": "Direct loan", "kind": "loan", "pending": 1732}]}`,
  ].join("")
  dates = `"2026-08-28", "notices": ["2026-08-27"]`
  input = with_account(example.replace(example_dates, dates), account)
  with_tool(() => expect_report(input, expected))
}

test "without awards, only the fees and the balance follow the courses" with scenarios {
  settled = "Fees kept: 150.00\nSchool owes the student: 1950.70"
  input = with_account(example, `{"fees": 150, "paid": 3451}`)
  with_tool(() => expect_report(input, "{run_command("in").stdout}\n{settled}"))
}

test "an award's name can't add a line to the report" with scenarios {
  forged = settled_example.replace("Pell", `Pell\nNothing is owed`)
  with_tool(() => {
    expect run_command("", input: forged).stdout.lines().size
      == run_command("", input: settled_example).stdout.lines().size
  })
}

fn with_trial(input: Str, course: Str, days: Str) -> Text {
  input.replace("\"name\": \"{course}\"", "\"name\": \"{course}\", \"trial_days\": {days}")
}

test "a mistake in a trial is refused, whatever the standing" with scenarios {
  with_tool(() => {
    for input in not_withdrawn() + [example] {
      expect run_command("", input: with_trial(input, "Statistics II", "38")) == CommandResult {
        exit_code: 1,
        stderr: "tuition: the trial of \"Statistics II\" must be shorter than the course\n",
      }

      for (days, message) in [("-1", "must be at least 0"), ("1.5", "must be a whole number")] {
        result = run_command("", input: with_trial(input, "Writing", days))
        expect result.exit_code == 1 and result.stdout == ""
        expect result.stderr.contains("courses[0].trial_days\": {message}")
      }
    }
  })
}

// The example, for a student who gave notice on their last day in class.
fn example_leaving(as_of: Str, left: Str) -> Text {
  example_on(as_of, left).replace(`"as_of"`, "\"notices\": [\"2026-{left}\"], \"as_of\"")
}

test "a course is free on the last day of its trial" with scenarios {
  expected = """
    Withdrew, effective 2026-11-01
    Days completed: 56 of 87 scheduled
    Refund due: 750.50

    Course          Days   Earned  Refund  Refund drops to
    Writing        56/87  1800.00    0.00  1620.00 on 2026-08-31
                                           900.00 on 2026-09-09
                                           450.00 on 2026-09-28
                                           0.00 on 2026-10-20
    Statistics I   40/40   750.50    0.00  300.20 on 2026-09-04
                                           0.00 on 2026-09-27
    Statistics II   7/38     0.00  750.50  300.20 on 2026-11-02
                                           0.00 on 2026-11-14
    """
  input = with_trial(example_leaving("11-04", "11-01"), "Statistics II", "7")
  with_tool(() => expect_report(input, expected))
}

test "a day later its scale applies, and a trial can't make a scale worse" with scenarios {
  expected = """
    Withdrew, effective 2026-11-02
    Days completed: 57 of 87 scheduled
    Refund due: 300.20

    Course          Days   Earned  Refund  Refund drops to
    Writing        57/87  1800.00    0.00  1620.00 on 2026-08-31
                                           900.00 on 2026-09-09
                                           450.00 on 2026-09-28
                                           0.00 on 2026-10-20
    Statistics I   40/40   750.50    0.00  300.20 on 2026-09-04
                                           0.00 on 2026-09-27
    Statistics II   8/38   450.30  300.20  300.20 on 2026-11-02
                                           0.00 on 2026-11-14
    """
  var input = example_leaving("11-05", "11-02")
  for (course, days) in [("Writing", "0"), ("Statistics I", "2"), ("Statistics II", "7")] {
    input = with_trial(input, course, days)
  }

  with_tool(() => expect_report(input, expected))
}

test "a trial changes the total and the balance, but not the aid" with scenarios {
  expected = """
    Withdrew, effective 2026-09-25
    Days completed: 19 of 87 scheduled
    Refund due: 2850.70

    Course          Days  Earned   Refund  Refund drops to
    Writing        19/87    0.00  1800.00  900.00 on 2026-09-27
                                           450.00 on 2026-09-28
                                           0.00 on 2026-10-20
    Statistics I   19/40  450.30   300.20  300.20 on 2026-09-04
                                           0.00 on 2026-09-27
    Statistics II   0/38    0.00   750.50  300.20 on 2026-10-29
                                           0.00 on 2026-11-14

    Aid earned: 21.8%, 780.66 of 3581.00
    All aid is earned from 2026-10-29

    Award        Disbursed  Due late  School returns  Student repays
    Pell           1849.00      0.00          966.68            0.00
    Direct loan    1732.00      0.00         1732.00            0.00

    Fees kept: 150.00
    School owes the student: 152.02
    """
  with_tool(() => expect_report(with_trial(settled_example, "Writing", "20"), expected))
}

test "a trial waits out a long break, and may last to its course's last day" with scenarios {
  expected = """
    Withdrew, effective 2026-12-01
    Days completed: 77 of 87 scheduled
    Refund due: 1150.50

    Course          Days   Earned  Refund  Refund drops to
    Writing        77/87  1800.00    0.00  1620.00 on 2026-08-31
                                           900.00 on 2026-09-09
                                           450.00 on 2026-09-28
                                           0.00 on 2026-10-20
    Statistics I   40/40   750.50    0.00  300.20 on 2026-09-04
                                           0.00 on 2026-09-27
    Statistics II  28/38     0.00  750.50  0.00 on 2026-12-11
    Seminar         7/17     0.00  400.00  160.00 on 2026-12-02
                                           0.00 on 2026-12-03
    """
  courses = [
    `"scale": "module"}, {"name": "Seminar", "tuition": 400, "scale": "module", "trial_days": 7,`,
    `"dates": {"first": "2026-11-16", "last": "2026-12-11"}}]`,
  ].join("")
  input = with_trial(example_leaving("12-04", "12-01"), "Statistics II", "37")
    .replace("\"scale\": \"module\"}\n    ]", courses)
  with_tool(() => expect_report(input, expected))
}

test "a trial is of the course's own days, but the days shown are its scale's" with scenarios {
  course = [
    `"scale": "semester"}, {"name": "Lab", "tuition": 600, "scale": "lab", "trial_days": 7,`,
    `"dates": {"first": "2026-09-03", "last": "2026-12-11"}}`,
  ].join("")
  scale = [
    `"scales": {"lab": {"steps": [{"through_percent": 5, "refund_percent": 100},`,
    `{"through_percent": 25, "refund_percent": 50}]},`,
  ].join("")
  input = writing_only(`"2026-09-12", "last_attendance": "2026-09-09", "notices": ["2026-09-09"]`)
    .replace(`"scale": "semester"}`, course)
    .replace(`"scales": {`, scale)
  expected = [
    `{"standing":{"status":"withdrew","effective_date":"2026-09-09","total_refund":1500.00,`,
    `"courses":[{"course":"Writing","days_completed":10,"days_scheduled":94,`,
    `"refund":900.00,"earned":900.00,"drops":[`,
    `{"on":"2026-08-31","refund":1620.00},{"on":"2026-09-09","refund":900.00},`,
    `{"on":"2026-09-28","refund":450.00},{"on":"2026-10-20","refund":0.00}]},`,
    `{"course":"Lab","days_completed":10,"days_scheduled":94,`,
    `"refund":600.00,"earned":0.00,"drops":[`,
    `{"on":"2026-09-10","refund":300.00},{"on":"2026-09-28","refund":0.00}]}]},`,
    `"days_completed":10,"days_scheduled":94}`,
  ].join("")
  with_tool(() => {
    expect run_command("--json", input: input)
      == CommandResult { stdout: json.pretty(expected) + "\n" }
  })
}

test "a trial never ends if the rest of its course is in a leave" with scenarios {
  expected = """
    Withdrew, effective 2026-10-22
    Days completed: 10 of 51 scheduled
    Refund due: 2401.00

    Course          Days  Earned  Refund  Refund drops to
    Writing        10/51  900.00  900.00  1620.00 on 2026-08-31
                                          900.00 on 2026-10-19
                                          450.00 on 2026-10-25
                                          0.00 on 2026-11-07
    Statistics I    6/47    0.00  750.50  (never drops)
    Statistics II   0/38    0.00  750.50  300.20 on 2026-10-29
                                          0.00 on 2026-11-14
    """
  away = with_leaves(example_leaving("10-25", "10-22"), [("2026-09-06", "2026-10-18")])
  with_tool(() => expect_report(with_trial(away, "Statistics I", "7"), expected))
}

// Module A runs from August 31 to October 16. The student last attended on a day of 2026, and
// confirmed module B on another.
fn confirming_b(
  dates: (Str, Str),
  breaks: [(Str, Str)],
  attended: Str,
  confirmed_on: Str,
  as_of: Str,
) -> Text {
  """
    \{"enrollment": \{
      "courses": [
        \{"name": "A", "tuition": 750, "scale": "s", "dates": {span_json(("08-31", "10-16"))}},
        \{"name": "B", "tuition": 750, "scale": "s", "dates": {span_json(dates)}}],
      "breaks": [{breaks.map(rest => span_json(rest)).join(", ")}],
      "scales": \{"s": \{"measured_over": "course",
        "steps": [\{"through_percent": 10, "refund_percent": 100}]}}},
     "departure": \{"as_of": "2026-{as_of}", "last_attendance": "2026-{attended}",
      "confirmations": [\{"course": "B", "on": "2026-{confirmed_on}"}]}}
    """
}

fn span_json(dates: (Str, Str)) -> Text {
  "\{\"first\": \"2026-{dates.0}\", \"last\": \"2026-{dates.1}\"}"
}

fn b_opens_in_a_break(attended: Str, as_of: Str) -> Text {
  confirming_b(("10-19", "12-11"), [("10-17", "10-25")], attended, "10-20", as_of)
}

test "a module that opens in a break is still ahead after a late exam" with scenarios {
  expected = """
    Not withdrawn: between modules, and due back for B by 2026-10-26
    Days completed: 47 of 94 scheduled
    """
  input = each(b_opens_in_a_break("10-19", "10-22"), b_opens_in_a_break("10-25", "10-26"))
  with_tool(() => expect_report(input, expected))
}

test "a student who stops on its first meeting day has begun it" with scenarios {
  expected = """
    Withdrew, effective 2026-10-26
    Days completed: 48 of 94 scheduled
    Refund due: 750.00

    Course   Days  Earned  Refund  Refund drops to
    A       47/47  750.00    0.00  0.00 on 2026-09-04
    B        1/47    0.00  750.00  0.00 on 2026-10-30
    """
  with_tool(() => expect_report(b_opens_in_a_break("10-26", "10-26"), expected))
}

// The example as of January 6, 2027, for a student who last attended on a day of 2026.
fn example_after_the_term(attended: Str, notice: Str) -> Text {
  dates = "\"2027-01-06\", \"last_attendance\": \"2026-{attended}\", \"notices\": [\"{notice}\"]"
  example.replace(example_dates, dates)
}

test "a notice after the term is refused, and doesn't wipe out the refund" with scenarios {
  with_tool(() => {
    expect run_command("", input: example_after_the_term("09-23", "2027-01-05")) == CommandResult {
      exit_code: 1,
      stderr: "tuition: the notice on 2027-01-05 is after every course has ended\n",
    }
  })
}

test "it's accepted from a student who finished" with scenarios {
  expected = "Not withdrawn: finished the term\nDays completed: 87 of 87 scheduled"
  with_tool(() => expect_report(example_after_the_term("12-11", "2027-01-05"), expected))
}

test "and from one who never came back from a leave" with scenarios {
  expected = """
    Withdrew, effective 2026-12-15
    Days completed: 86 of 94 scheduled
    Refund due: 0.00

    Course          Days   Earned  Refund  Refund drops to
    Writing        86/94  1800.00    0.00  1620.00 on 2026-08-31
                                           900.00 on 2026-09-09
                                           450.00 on 2026-09-23
                                           0.00 on 2026-10-17
    Statistics I   47/47   750.50    0.00  300.20 on 2026-09-04
                                           0.00 on 2026-09-23
    Statistics II  30/38   750.50    0.00  300.20 on 2026-10-29
                                           0.00 on 2026-11-14
    """
  input = with_leaves(example_after_the_term("12-03", "2026-12-15"), [("2026-12-04", "2026-12-20")])
  with_tool(() => expect_report(input, expected))
}

test "a late exam doesn't stretch the allowed gap" with scenarios {
  expected = """
    Withdrew, effective 2026-10-19
    Days completed: 47 of 63 scheduled
    Refund due: 750.00

    Course   Days  Earned  Refund  Refund drops to
    A       47/47  750.00    0.00  0.00 on 2026-09-04
    B        0/16    0.00  750.00  0.00 on 2026-12-04
    """
  input = confirming_b(("12-03", "12-18"), [], "10-19", "10-21", "10-25")
  with_tool(() => expect_report(input, expected))
}

test "nor does attending in the break that the later module opens in" with scenarios {
  expected = """
    Withdrew, effective 2026-12-03
    Days completed: 47 of 59 scheduled
    Refund due: 750.00

    Course   Days  Earned  Refund  Refund drops to
    A       47/47  750.00    0.00  0.00 on 2026-09-04
    B        0/12    0.00  750.00  0.00 on 2026-12-08
    """
  input = confirming_b(("12-03", "12-18"), [("11-30", "12-06")], "12-03", "10-21", "12-04")
  with_tool(() => expect_report(input, expected))
}

test "a student whose leave takes up a confirmed module is due when it ends" with scenarios {
  expected = """
    Not withdrawn: between modules, and due back for Statistics II by 2026-12-11
    Days completed: 47 of 94 scheduled
    """
  confirmation = `"confirmations": [{"course": "Statistics II", "on": "2026-10-16"}], "as_of"`
  away = with_leaves(example_on("10-20", "10-16"), [("2026-10-17", "2026-12-11")])
  with_tool(() => expect_report(away.replace(`"as_of"`, confirmation), expected))
}

test "a missing file or a wrong option exits with 2" with scenarios {
  with_tool(() => {
    expect run_command("x")
      == CommandResult { exit_code: 2, stderr: "tuition: \"x\": no such file or folder\n" }
    expect run_command("--wrong").exit_code == 2
  })
}
