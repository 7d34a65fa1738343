// Modules, breaks and the allowed gap, through the command.
import server/scenarios
import ./inputs { Input, course, example, modules_a_and_b }
import ./main { expect_json, expect_report, run_on, with_tool }

// The student attended module A to its end, and confirmed module B that day.
fn waiting_for_b(b_first: Str) -> Input {
  modules_a_and_b(b_first, "12-31").with_departure("10-17", "10-16", confirmed: [("B", "10-16")])
}

test "a break is long from 5 days, unless the records give another length" with scenarios {
  // Module A has 47 days, with a break of four and one of five. Module B has one day.
  input = waiting_for_b("12-31").with_breaks([("09-07", "09-10"), ("09-14", "09-18")])
  length = "enrollment.long_break_days"
  with_tool(() => {
    expect run_on(input).stdout.contains("42 of 43 scheduled")
    expect run_on(input.with_member(length, "4")).stdout.contains("38 of 39 scheduled")
    expect run_on(input.with_member(length, "6")).stdout.contains("47 of 48 scheduled")
  })
}

test "the allowed gap is 45 days, unless the records give another" with scenarios {
  longer_gap = waiting_for_b("12-01").with_member("enrollment.allowed_gap_days", "46")
  with_tool(() => {
    expect run_on(waiting_for_b("11-30")).stdout.starts_with("Not withdrawn: between modules")
    expect run_on(waiting_for_b("12-01")).stdout.starts_with("Withdrew, effective 2026-10-16")
    expect run_on(longer_gap).stdout.starts_with("Not withdrawn: between modules")
  })
}

test "a late exam doesn't stretch the allowed gap" with scenarios {
  expected = """
    Withdrew, effective 2026-10-19
    Days completed: 47 of 63 scheduled
    Refund due: 750.00

    Course   Days  Earned  Refund  Refund drops to
    A       47/47  750.00    0.00  0.00 on 2026-09-04
    B        0/16    0.00  750.00  0.00 on 2026-12-04
    """
  input =
    modules_a_and_b("12-03", "12-18").with_departure("10-25", "10-19", confirmed: [("B", "10-21")])
  with_tool(() => expect_report(input, expected))
}

test "attending in the break that a module opens in doesn't stretch the gap" with scenarios {
  expected = """
    Withdrew, effective 2026-12-03
    Days completed: 47 of 59 scheduled
    Refund due: 750.00

    Course   Days  Earned  Refund  Refund drops to
    A       47/47  750.00    0.00  0.00 on 2026-09-04
    B        0/12    0.00  750.00  0.00 on 2026-12-08
    """
  input = modules_a_and_b("12-03", "12-18")
    .with_breaks([("11-30", "12-06")])
    .with_departure("12-04", "12-03", confirmed: [("B", "10-21")])
  with_tool(() => expect_report(input, expected))
}

// Module B's first date is October 19, but its first meeting day is October 26.
fn b_opens_in_a_break(as_of: Str, attended: Str) -> Input {
  modules_a_and_b("10-19", "12-11")
    .with_breaks([("10-17", "10-25")])
    .with_departure(as_of, attended, confirmed: [("B", "10-20")])
}

test "a module that opens in a break is still ahead after a late exam" with scenarios {
  expected = """
    Not withdrawn: between modules, and due back for B by 2026-10-26
    Days completed: 47 of 94 scheduled
    """
  input = each(b_opens_in_a_break("10-22", "10-19"), b_opens_in_a_break("10-26", "10-25"))
  with_tool(() => expect_report(input, expected))
}

test "a student who stops on a module's first meeting day has begun it" with scenarios {
  expected = """
    Withdrew, effective 2026-10-26
    Days completed: 48 of 94 scheduled
    Refund due: 750.00

    Course   Days  Earned  Refund  Refund drops to
    A       47/47  750.00    0.00  0.00 on 2026-09-04
    B        1/47    0.00  750.00  0.00 on 2026-10-30
    """
  with_tool(() => expect_report(b_opens_in_a_break("10-26", "10-26"), expected))
}

test "a student whose leave takes up a confirmed module is due when it ends" with scenarios {
  expected = """
    Not withdrawn: between modules, and due back for Statistics II by 2026-12-11
    Days completed: 47 of 94 scheduled
    """
  input = example()
    .with_leaves([("10-17", "12-11")])
    .with_departure("10-20", "10-16", confirmed: [("Statistics II", "10-16")])
  with_tool(() => expect_report(input, expected))
}

test "of two confirmed modules that begin together, the first listed is named" with scenarios {
  expected = [
    `{"standing":{"status":"between_modules","course":"Zoology","return_by":"2026-10-26"},`,
    `"days_completed":47,"days_scheduled":94}`,
  ]
  input = example()
    .with_courses([
      course("A", "08-31", "10-16", 750, "module"),
      course("Zoology", "10-26", "12-11", 750, "module"),
      course("Botany", "10-26", "11-20", 400, "module"),
    ])
    .with_breaks([])
    .with_leaves([])
    .with_member("enrollment.allowed_gap_days", "10")
    .with_departure("10-20", "10-16", confirmed: [("Botany", "10-15"), ("Zoology", "10-16")])
  with_tool(() => expect_json(input, expected))
}

test "a notice takes back a confirmation, and a break that's set as long puts off drops"
    with scenarios {
  expected = """
    Withdrew, effective 2026-09-25
    Days completed: 16 of 84 scheduled
    Refund due: 1950.70

    Course          Days  Earned  Refund  Refund drops to
    Writing        16/84  900.00  900.00  1620.00 on 2026-08-31
                                          900.00 on 2026-09-12
                                          450.00 on 2026-10-01
                                          0.00 on 2026-10-22
    Statistics I   16/37  450.30  300.20  300.20 on 2026-09-04
                                          0.00 on 2026-09-28
    Statistics II   0/38    0.00  750.50  300.20 on 2026-10-29
                                          0.00 on 2026-11-14
    """
  input = example()
    .with_member("enrollment.long_break_days", "3")
    .with_departure("09-30", "09-23", ["09-25"], [("Statistics II", "09-24")])
  with_tool(() => expect_report(input, expected))
}

test "a workshop in a short break begins a module that opens in that break" with scenarios {
  expected = """
    Withdrew, effective 2026-10-20
    Days completed: 49 of 101 scheduled
    Refund due: 750.00

    Course     Days  Earned  Refund  Refund drops to
    A         47/47  750.00    0.00  300.00 on 2026-09-04
                                     0.00 on 2026-09-23
    B          2/54    0.00  750.00  300.00 on 2026-10-24
                                     0.00 on 2026-11-15
    Workshop    2/2  100.00    0.00  40.00 on 2026-10-19
                                     0.00 on 2026-10-20
    """
  input = example()
    .with_courses([
      course("A", "08-31", "10-16", 750, "module"),
      course("B", "10-19", "12-11", 750, "module"),
      course("Workshop", "10-19", "10-20", 100, "module"),
    ])
    .with_breaks([("10-19", "10-21")])
    .with_leaves([])
    .with_departure("10-21", "10-20", confirmed: [("B", "10-20")])
  with_tool(() => expect_report(input, expected))
}

test "a student in a leave past the term can confirm a module after a late notice" with scenarios {
  expected = """
    Not withdrawn: between modules, and due back for Statistics II by 2026-12-20
    Days completed: 47 of 94 scheduled
    """
  input = example()
    .with_leaves([("10-17", "12-20")])
    .with_departure("12-16", "10-16", ["12-14"], [("Statistics II", "12-15")])
  with_tool(() => expect_report(input, expected))
}
