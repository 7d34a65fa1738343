// Settling an account, through the command.
import server/scenarios { CommandResult, run_command }
import ./inputs { Input, course, example, not_withdrawn, settled_example, writing_only }
import ./main { expect_json, expect_report, run_on, with_tool }

test "a student who's shown a refund can owe the school" with scenarios {
  expected = """
    Withdrew, effective 2026-09-25
    Days completed: 19 of 87 scheduled
    Refund due: 1950.70

    Course          Days  Earned  Refund  Refund drops to
    Writing        19/87  900.00  900.00  1620.00 on 2026-08-31
                                          900.00 on 2026-09-09
                                          450.00 on 2026-09-28
                                          0.00 on 2026-10-20
    Statistics I   19/40  450.30  300.20  300.20 on 2026-09-04
                                          0.00 on 2026-09-27
    Statistics II   0/38    0.00  750.50  300.20 on 2026-10-29
                                          0.00 on 2026-11-14

    Aid earned: 21.8%, 780.66 of 3581.00
    All aid is earned from 2026-10-29

    Award        Disbursed  Due late  School returns  Student repays
    Pell           1849.00      0.00          966.68            0.00
    Direct loan    1732.00      0.00         1732.00            0.00

    Fees kept: 150.00
    Student owes the school: 747.98
    """
  with_tool(() => expect_report(settled_example(), expected))
}

test "the student repays what the school doesn't return" with scenarios {
  expected = """
    Withdrew, effective 2026-09-02
    Days completed: 3 of 94 scheduled
    Refund due: 1620.00

    Course   Days  Earned   Refund  Refund drops to
    Writing  3/94  180.00  1620.00  1620.00 on 2026-08-31
                                    900.00 on 2026-09-09
                                    450.00 on 2026-09-28
                                    0.00 on 2026-10-20

    Aid earned: 3.2%, 205.68 of 6427.50
    All aid is earned from 2026-10-29

    Award        Disbursed  Due late  School returns  Student repays
    Pell           2008.07      0.00            0.00         2008.07
    State grant    1000.00      0.00            0.00            0.00
    Direct loan    1900.00      0.00         1815.24           84.76
    Book grant     1519.43      0.00            0.00            0.00

    Fees kept: 75.25
    Student owes the school: 195.24
    """
  account = [
    `{"fees": 75.25, "paid_out": 4552.25, "aid": [`,
    `{"name": "Pell", "kind": "grant", "disbursed": 2008.07},`,
    `{"name": "State grant", "kind": "grant", "disbursed": 1000},`,
    `{"name": "Direct loan", "kind": "loan", "disbursed": 1900},`,
    `{"name": "Book grant", "kind": "grant", "disbursed": 1519.43}]}`,
  ].join("")
  input = writing_only().with_departure("09-04", "09-02", ["09-02"]).with_account(account)
  with_tool(() => expect_report(input, expected))
}

// A student with one loan and a term of 90 days, as of October 28.
fn borrower(attended: Str) -> Input {
  writing_only()
    .with_leaves([("09-14", "09-17")])
    .with_departure("10-28", attended)
    .with_account(`{"aid": [{"name": "Direct loan", "kind": "loan", "disbursed": 1800}]}`)
}

test "exactly 60 percent of the term earns 60 percent" with scenarios {
  expected = """
    Withdrew, effective 2026-10-27
    Days completed: 54 of 90 scheduled
    Refund due: 0.00

    Course    Days   Earned  Refund  Refund drops to
    Writing  54/90  1800.00    0.00  1620.00 on 2026-08-31
                                     900.00 on 2026-09-09
                                     450.00 on 2026-09-26
                                     0.00 on 2026-10-19

    Aid earned: 60.0%, 1080.00 of 1800.00
    All aid is earned from 2026-10-28

    Award        Disbursed  Due late  School returns  Student repays
    Direct loan    1800.00      0.00          720.00            0.00

    Fees kept: 0.00
    Student owes the school: 720.00
    """
  with_tool(() => expect_report(borrower("10-27"), expected))
}

test "one day past 60 percent of the term earns all of the aid" with scenarios {
  expected = """
    Withdrew, effective 2026-10-28
    Days completed: 55 of 90 scheduled
    Refund due: 0.00

    Course    Days   Earned  Refund  Refund drops to
    Writing  55/90  1800.00    0.00  1620.00 on 2026-08-31
                                     900.00 on 2026-09-09
                                     450.00 on 2026-09-26
                                     0.00 on 2026-10-19

    Aid earned: 100.0%, 1800.00 of 1800.00
    All aid is earned from 2026-10-28

    Award        Disbursed  Due late  School returns  Student repays
    Direct loan    1800.00      0.00            0.00            0.00

    Fees kept: 0.00
    Nothing is owed
    """
  with_tool(() => expect_report(borrower("10-28"), expected))
}

test "all aid goes back for a student who never attended" with scenarios {
  expected = """
    Withdrew, effective 2026-08-27
    Days completed: 0 of 94 scheduled
    Refund due: 3301.00

    Course         Days  Earned   Refund  Refund drops to
    Writing        0/94    0.00  1800.00  1620.00 on 2026-08-31
                                          900.00 on 2026-09-09
                                          450.00 on 2026-09-28
                                          0.00 on 2026-10-20
    Statistics I   0/47    0.00   750.50  300.20 on 2026-09-04
                                          0.00 on 2026-09-27
    Statistics II  0/38    0.00   750.50  300.20 on 2026-10-29
                                          0.00 on 2026-11-14

    Aid earned: 0.0%, 0.00 of 5429.50

    Award        Disbursed  Due late  School returns  Student repays
    Pell           3697.50      0.00         3697.50            0.00
    Direct loan       0.00      0.00            0.00            0.00

    Fees kept: 0.00
    School owes the student: 200.00
    """
  account = [
    `{"fees": 150, "paid": 500, "paid_out": 300, "aid": [`,
    `{"name": "Pell", "kind": "grant", "disbursed": 3697.5},`,
    `{"name": "Direct loan", "kind": "loan", "pending": 1732}]}`,
  ].join("")
  input = example().with_departure("08-28", notices: ["08-27"]).with_account(account)
  with_tool(() => expect_report(input, expected))
}

test "without awards, only the fees and the balance follow the courses" with scenarios {
  settled = "Fees kept: 150.00\nSchool owes the student: 1950.70"
  input = example().with_account(`{"fees": 150, "paid": 3451}`)
  with_tool(() => expect_report(input, "{run_command("in").stdout}\n{settled}"))
}

test "an award's name can't add a line to the report" with scenarios {
  forged = settled_example().with_member("account.aid.0.name", `"Pell\nNothing is owed"`)
  with_tool(() => {
    expect run_on(forged).stdout.lines().size == run_on(settled_example()).stdout.lines().size
  })
}

test "a settlement is the JSON's last member" with scenarios {
  account = [
    `{"fees": 150, "paid": 1950, "aid": [{"name": "Direct loan", "kind": "loan", "pending": 2722},`,
    `{"name": "Pell", "kind": "grant", "disbursed": 200, "pending": 500}]}`,
  ].join("")
  expected = [
    `{"standing":{"status":"withdrew","effective_date":"2026-09-25","total_refund":900.00,`,
    `"courses":[{"course":"Writing","days_completed":19,"days_scheduled":87,`,
    `"refund":900.00,"earned":900.00,"drops":[`,
    `{"on":"2026-08-31","refund":1620.00},{"on":"2026-09-09","refund":900.00},`,
    `{"on":"2026-09-28","refund":450.00},{"on":"2026-10-20","refund":0.00}]}]},`,
    `"days_completed":19,"days_scheduled":87,"settlement":{"percent_earned":21.8,`,
    `"aid_total":3422.00,"aid_earned":746.00,"all_earned_on":"2026-10-29","awards":[`,
    `{"name":"Direct loan","disbursed":0.00,"late":46.00,`,
    `"school_returns":0.00,"student_repays":0.00},`,
    `{"name":"Pell","disbursed":200.00,"late":500.00,`,
    `"school_returns":0.00,"student_repays":0.00}],`,
    `"fees_kept":150.00,"balance":-1600.00}}`,
  ]
  with_tool(() => expect_json(writing_only().with_account(account), expected))
}

test "a settlement has every field, even with no awards and no date" with scenarios {
  input = writing_only().with_departure("08-28", notices: ["08-27"]).with_account(`{}`)
  expected = [
    `{"percent_earned":0.0,"aid_total":0.00,"aid_earned":0.00,"all_earned_on":null,`,
    `"awards":[],"fees_kept":0.00,"balance":0.00}`,
  ].join("")
  with_tool(() => {
    output = run_on(input, "--json").stdout
    expect output.words().list().join("").ends_with("\"settlement\":{expected}}")
  })
}

test "a null account is no account" with scenarios {
  with_tool(() => {
    expect run_on(example().with_account("null"), "--json") == run_command("in --json")
  })
}

test "an account changes nothing for a student who hasn't withdrawn" with scenarios {
  account = `{"fees": 150, "aid": [{"name": "Pell", "kind": "grant", "disbursed": 1849}]}`
  args = each("", "--json")
  with_tool(() => {
    for input in not_withdrawn() {
      expect run_on(input.with_account(account), args)
        == CommandResult { stdout: run_on(input, args).stdout }
    }
  })
}

test "one grant's repayment of 50.00 is forgiven, while another's of 50.01 isn't" with scenarios {
  expected = """
    Withdrew, effective 2026-09-09
    Days completed: 10 of 100 scheduled
    Refund due: 90.00

    Course     Days  Earned  Refund  Refund drops to
    Writing  10/100   10.00   90.00  90.00 on 2026-08-31
                                     50.00 on 2026-09-10
                                     25.00 on 2026-09-25
                                     0.00 on 2026-10-20

    Aid earned: 10.0%, 47.50 of 475.02
    All aid is earned from 2026-10-30

    Award        Disbursed  Due late  School returns  Student repays
    Pell            140.00      0.00           90.00            0.00
    State grant     335.02      0.00            0.00           50.01

    Fees kept: 0.00
    Nothing is owed
    """
  account = [
    `{"paid_out": 375.02, "aid": [{"name": "Pell", "kind": "grant", "disbursed": 140},`,
    `{"name": "State grant", "kind": "grant", "disbursed": 335.02}]}`,
  ].join("")
  input = example()
    .with_courses([course("Writing", "08-31", "12-08", 100, "semester")])
    .with_breaks([])
    .with_leaves([])
    .with_departure("09-10", "09-09")
    .with_account(account)
  with_tool(() => expect_report(input, expected))
}
