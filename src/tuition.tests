import ./samples { course, date, departure, grant, loan, span, standard_scale, two_modules }
import ./scales { Money, Scale }

fn Assessment.withdrawal(self) -> Withdrawal {
  :withdrew(withdrawal) = @standing else panic("the student hasn't withdrawn")
  withdrawal
}

fn Assessment.amounts(self) -> Text {
  @withdrawal().courses.map(each_course => "{each_course.refund}").join(" ")
}

fn Assessment.counts(self) -> (Int, Int) { (@days_completed, @days_scheduled) }

test "a withdrawal has a date, counts, and each course's refund and drops" {
  assessment = assess(two_modules(), departure("09-20", "09-10", ["09-15"]))
  expect assessment.counts() == (15, 60)

  withdrawal = assessment.withdrawal()
  expect withdrawal.effective_date == date("09-15") and withdrawal.total_refund == 800
  expect withdrawal.courses[1] == CourseRefund {
    course: "Biology",
    days_completed: 15,
    days_scheduled: 60,
    refund: 300,
    earned: 300,
    drops: [
      Drop { on: date("09-01"), refund: 540 },
      Drop { on: date("09-07"), refund: 300 },
      Drop { on: date("09-16"), refund: 150 },
      Drop { on: date("11-01"), refund: 0 },
    ],
  }
}

test "a scale may be measured over each course" {
  var enrollment = two_modules()
  enrollment.scales["standard"] = Scale { ..standard_scale(), measured_over: :course }
  assessment = assess(enrollment, departure("09-20", "09-15"))
  expect assessment.counts() == (15, 60) and assessment.amounts() == "250.00 600.00"
}

test "a notice before the term completes nothing" {
  assessment = assess(two_modules(), departure("08-20", notices: ["08-20"]))
  expect assessment.counts() == (0, 60) and assessment.amounts() == "1000.00 600.00"
}

test "short breaks count, unless together they make a long one" {
  short = Enrollment { ..two_modules(), breaks: [span("09-05", "09-08")] }
  expect assess(short, departure("09-20", "09-20")).counts() == (20, 60)
  expect assess(Enrollment { ..short, long_break_days: 4 }, departure("09-20", "09-20")).counts()
    == (16, 56)

  joined = Enrollment { ..short, breaks: [span("09-09", "09-09"), span("09-05", "09-08")] }
  expect assess(joined, departure("09-20", "09-20")).counts() == (15, 55)
}

test "a student between modules who doesn't come back withdrew when they left" {
  confirmed = [("Biology", "09-30")]
  expect assess(two_modules(), departure("10-15", "09-30", confirmed: confirmed)).standing
    == :between_modules(NextModule { course: "Biology", return_by: date("11-01") })

  missed = assess(two_modules(), departure("11-02", "09-30", confirmed: confirmed))
  expect missed.withdrawal().effective_date == date("09-30") and missed.amounts() == "250.00 150.00"
}

test "a student who doesn't come back from leave loses nothing by it" {
  enrollment = Enrollment { ..two_modules(), leaves: [span("09-06", "11-30")] }
  expect assess(enrollment, departure("10-01", "09-05")).standing
    == :on_leave(Leave { return_by: date("11-30") })

  gone =
    assess(enrollment, each(departure("12-01", "09-05"), departure("12-01", "09-05", ["11-20"])))
  expect gone.counts() == (5, 60) and gone.amounts() == "900.00 540.00"
}

test "a notice that's given after a leave isn't a return from it" {
  enrollment = Enrollment { ..two_modules(), leaves: [span("09-06", "11-29")] }
  gone = assess(enrollment, departure("12-05", "09-05", [each("11-29", "11-30", "12-05")]))
  expect gone.counts() == (5, 60) and gone.amounts() == "900.00 540.00"
  expect gone.withdrawal().effective_date == date("11-29")
}

test "a notice isn't a return for a student who was on leave from the start" {
  enrollment = Enrollment { ..two_modules(), leaves: [span("09-01", "11-29")] }
  gone = assess(enrollment, departure("12-05", notices: ["11-30"]))
  expect gone.counts() == (0, 60) and gone.amounts() == "1000.00 600.00"
}

test "a student who attends to the end has finished" {
  expect assess(two_modules(), departure("12-05", "11-30", ["12-01"]))
    == Assessment { standing: :finished, days_completed: 60, days_scheduled: 60 }
}

test "the first notice is refused from the day after the last course's last date" {
  enrollment = Enrollment { ..two_modules(), breaks: [span("11-26", "12-10")] }
  in_time = departure("12-05", "09-10", ["12-05", "11-30"])
  expect assess(enrollment, in_time).withdrawal().effective_date == date("11-30")

  notices = ["12-05", "12-01"]
  late = each(departure("12-05", "09-10", notices), departure("12-05", none, notices))
  expect assess(enrollment, late) fails :late_notice(day) and day == date("12-01")
}

test "a late notice is let in by a leave with no return that began by the last meeting day" {
  enrollment = Enrollment { ..two_modules(), breaks: [span("11-29", "11-30")] }
  student = departure("12-20", "09-10", ["12-20"])
  leaves: List<Span> =
    each([span("11-28", "12-05")], [span("11-29", "12-05"), span("11-28", "11-28")])
  expect assess(Enrollment { ..enrollment, leaves }, student).counts() == (57, 60)

  useless = each(span("11-29", "12-05"), span("09-05", "09-10"))
  expect assess(Enrollment { ..enrollment, leaves: [useless] }, student) fails :late_notice(_)
}

test "a student whose module begins in a short break is due when the break is over" {
  enrollment = Enrollment { ..two_modules(), breaks: [span("11-01", "11-03")] }
  confirmed = [("Biology", "09-30")]
  waiting = departure(each("11-02", "11-04"), "09-30", confirmed: confirmed)
  expect assess(enrollment, waiting).standing
    == :between_modules(NextModule { course: "Biology", return_by: date("11-04") })

  missed = assess(enrollment, departure("11-05", "09-30", confirmed: confirmed))
  expect missed.counts() == (30, 60) and missed.amounts() == "250.00 150.00"
}

test "a student whose leave runs into a short break is due when the break is over" {
  enrollment = Enrollment {
    ..two_modules(),
    leaves: [span("09-06", "09-11")],
    breaks: [span("09-12", "09-14")],
  }

  expect assess(enrollment, departure(each("09-13", "09-15"), "09-05")).standing
    == :on_leave(Leave { return_by: date("09-15") })
  expect assess(enrollment, departure("09-16", "09-05")).amounts() == "900.00 540.00"
}

test "with no expected day left, a module is due when the leave over the last meeting day ends" {
  enrollment = Enrollment {
    ..two_modules(),
    breaks: [span("11-11", "11-12"), span("11-29", "11-30")],
    leaves: [
      span("12-07", "12-20"),
      span("11-29", "12-05"),
      span("11-13", "11-28"),
      span("11-01", "11-10"),
    ],
  }

  confirmed = [("Biology", "09-10")]
  waiting = departure(each("10-15", "11-02", "12-05"), "09-10", confirmed: confirmed)
  expect assess(enrollment, waiting).standing
    == :between_modules(NextModule { course: "Biology", return_by: date("12-05") })

  missed = assess(enrollment, departure("12-06", "09-10", confirmed: confirmed))
  expect missed.withdrawal().effective_date == date("09-10")
}

test "a student who attends until a short break ends the term has finished" {
  enrollment = Enrollment { ..two_modules(), breaks: [span("11-29", "11-30")] }
  expect assess(enrollment, departure("12-05", "11-28")).standing == :finished
  expect assess(enrollment, departure("12-05", "11-27")).counts() == (57, 60)
  expect assess(enrollment, departure("12-05", "11-27")).standing is :withdrew(_)
}

test "a course that's all in a short break meets during it" {
  var enrollment = Enrollment { ..by_course(), breaks: [span("11-01", "11-03")] }
  enrollment.courses[1] = course("Workshop", "11-02", "11-03", 600)
  confirmed = [("Workshop", "09-30")]
  expect assess(enrollment, departure("11-02", "09-30", confirmed: confirmed)).standing
    == :between_modules(NextModule { course: "Workshop", return_by: date("11-02") })
  expect assess(enrollment, departure("11-03", "09-30", confirmed: confirmed)).amounts()
    == "0.00 600.00"
  expect assess(enrollment, departure("11-03", "11-02")).amounts() == "0.00 150.00"
  expect assess(enrollment, departure("11-03", "11-03")).standing == :finished
}

test "a term with no course days is refused" {
  empty = each(
    Enrollment { ..two_modules(), courses: [] },
    Enrollment { ..two_modules(), breaks: [span("01-01", "12-31")] },
  )
  expect assess(empty, departure("09-20", each("09-20", "01-20"))) fails Problem.no_class_days
}

test "a leave that begins long after a withdrawal changes nothing" {
  enrollment = Enrollment { ..two_modules(), leaves: [span("11-20", "11-25")] }
  found = assess(enrollment, departure("11-19", "09-05"))
  expect found.amounts() == "900.00 540.00"
  expect assess(enrollment, departure(each("11-20", "11-26", "11-27"), "09-05")) == found
}

test "a student is on leave between two leaves that take up the rest of their classes" {
  enrollment = Enrollment {
    ..two_modules(),
    leaves: [span("09-06", "09-30"), span("11-01", "11-30")],
  }

  expect assess(enrollment, departure(each("10-15", "11-01"), "09-05")).standing
    == :on_leave(Leave { return_by: date("11-30") })
  expect assess(enrollment, departure("12-01", "09-05")).amounts() == "900.00 540.00"
}

fn by_course() -> Enrollment {
  scale = Scale { ..standard_scale(), measured_over: :course }
  Enrollment { ..two_modules(), scales: Map.of_pairs([("standard", scale)]) }
}

test "the first course that's all in a long break is refused, whatever its scale" {
  breaks = [span("10-16", "10-31"), span("10-01", "10-15")]
  var enrollment = Enrollment { ..each(two_modules(), by_course()), breaks }
  enrollment.courses += [course("Pottery", "10-21", "10-31"), course("Drawing", "10-01", "10-20")]
  expect assess(enrollment, departure("11-20", "11-20")) fails :course_in_long_break("Pottery")

  enrollment.courses[2] = course("Pottery", "10-21", "11-01")
  expect assess(enrollment, departure("11-20", "11-20")) fails :course_in_long_break("Drawing")

  enrollment.courses[3] = course("Drawing", "09-30", "10-20")
  expect assess(enrollment, departure("11-20", "11-20")).counts() == (50, 60)
}

fn with_trial(take enrollment: Enrollment, at: Size, days: Int) -> Enrollment {
  enrollment.courses[at].trial_days = days
  enrollment
}

test "a trial has to be shorter than its course, with its leave but not its long breaks" {
  enrollment = Enrollment {
    ..each(two_modules(), by_course()),
    breaks: [span("11-05", "11-06"), span("11-21", "11-25")],
    leaves: [span("11-10", "11-19")],
  }

  student = departure("09-20", "09-15")
  expect assess(with_trial(enrollment, 1, 24), student).standing is :withdrew(_)

  too_long = with_trial(enrollment, 1, each(25, 30, Int.max_value()))
  expect assess(too_long, student) fails :trial_too_long("Biology")
  expect assess(with_trial(too_long, 0, 30), student) fails :trial_too_long("Algebra")
}

test "a course that's all in a long break is refused for that, and not for its trial" {
  enrollment = Enrollment { ..with_trial(two_modules(), 1, 7), breaks: [span("11-01", "11-30")] }
  expect assess(enrollment, departure("09-20", "09-15")) fails :course_in_long_break("Biology")
}

// The second course's drops.
fn Assessment.drop_list(self) -> Text {
  @withdrawal().courses[1].drops.map(drop => "{drop.on} {drop.refund}").join(", ")
}

test "a trial is counted in the course's own days, which the scale then counts too" {
  enrollment = with_trial(by_course(), 1, 7)
  expect assess(enrollment, departure("11-20", each("11-01", "11-07"))).amounts() == "0.00 600.00"

  after = assess(enrollment, departure("11-20", "11-08"))
  expect after.amounts() == "0.00 150.00"
  expect after.drop_list() == "2026-11-08 150.00, 2026-11-16 0.00"
}

test "short breaks use up a trial, but leave and long breaks don't" {
  enrollment = Enrollment {
    ..with_trial(two_modules(), 1, 7),
    breaks: [span("11-02", "11-03"), span("11-05", "11-09")],
    leaves: [span("11-11", "11-12"), span("11-15", "11-16")],
  }

  expect assess(enrollment, departure("11-20", "11-14", ["11-16"])).amounts() == "0.00 600.00"
  expect assess(enrollment, departure("11-20", "11-17")).amounts() == "0.00 0.00"
  expect assess(enrollment, departure("11-20", "11-17")).drop_list() == "2026-11-17 0.00"
}

test "waiting for a trial to begin doesn't increase a refund" {
  // By the scale alone, leaving on the first three of these dates would get 540, 300 and 150.
  student = departure("11-20", "09-01", [each("09-01", "09-15", "10-31", "11-01", "11-07")])
  assessment = assess(with_trial(two_modules(), 1, 7), student)
  expect assessment.withdrawal().courses[1].refund == 600
  expect assessment.drop_list() == "2026-11-08 0.00"
}

test "a course with no trial isn't free before it begins" {
  expect assess(with_trial(two_modules(), 1, 0), departure("09-20", "09-15")).amounts()
    == "500.00 300.00"
}

test "another course's days don't end a trial that a leave cut short" {
  enrollment = Enrollment { ..with_trial(two_modules(), 0, 7), leaves: [span("09-08", "10-15")] }
  assessment = assess(enrollment, departure("11-20", "11-20"))
  expect assessment.amounts() == "1000.00 0.00"
  expect assessment.withdrawal().courses[0].drops.is_empty()
}

test "coming back for another course doesn't finish one that ended during the leave" {
  enrollment = Enrollment { ..by_course(), leaves: [span("09-04", "10-15")] }
  assessment = assess(enrollment, departure("11-20", "11-20"))
  expect assessment.counts() == (23, 33) and assessment.amounts() == "900.00 0.00"
}

test "a notice ends a leave, unless the student attended on a later day" {
  enrollment = Enrollment { ..two_modules(), leaves: [span("09-21", "09-28")] }
  expect assess(enrollment, departure("09-25", "09-20", [each("09-03", "09-19")])).standing
    == :on_leave(Leave { return_by: date("09-29") })

  gone = each(
    departure("09-25", "09-20", ["09-20"]),
    departure("09-25", "09-20", ["09-03", "09-22"]),
    departure("09-25", notices: ["09-20"]),
    departure("09-30", "09-20", ["09-03"]),
  )
  expect assess(enrollment, gone).amounts() == "250.00 150.00"
}

test "attendance during a leave is accepted, and completes nothing" {
  enrollment = Enrollment { ..two_modules(), leaves: [span("09-06", "11-25")] }
  expect assess(enrollment, departure("11-21", "11-20", ["11-20"])).counts() == (5, 60)
}

fn settlement_of(student: Departure, account: Account) -> Settlement {
  assess(two_modules(), student, account).settlement else panic("the student has withdrawn")
}

fn aided() -> Account {
  Account {
    fees: 100,
    paid: 30,
    paid_out: 7,
    aid: [grant("Pell", 2000), loan("Direct", 1000, 1000)],
  }
}

test "the school returns no more than the unearned share of full tuition and fees" {
  settled = settlement_of(departure("09-20", "09-15"), aided())
  expect settled.percent_earned == 25 and settled.aid_total == 4000 and settled.aid_earned == 1000
  expect settled.awards.map(award => "{award.school_returns}") == ["275.00", "1000.00"]
  expect settled.all_earned_on == date("11-07") and settled.fees_kept == 100
  expect settled.balance == 800 + 100 + 7 + 1275 - 30 - 3000
}

test "a late grant is in the balance, but a late loan isn't" {
  account = Account { aid: [loan("Direct", 0, 1000), grant("Pell", 0, 300)] }
  settled = settlement_of(departure("11-20", "11-20"), account)
  expect settled.awards.map(award => "{award.late}") == ["1000.00", "300.00"]
  expect settled.balance == 1600 - 300
}

test "a student who never attended earns no aid, however late their notice" {
  settled = settlement_of(departure("11-20", notices: ["11-20"]), aided())
  expect settled.percent_earned == 0 and settled.aid_earned == 0 and settled.all_earned_on is none
  expect settled.awards.all(award => award.school_returns == award.disbursed)
  expect settled.fees_kept == 100 and settled.balance == 1600 + 100 + 7 - 30
}

test "fees aren't kept from a student who attended but completed no day" {
  enrollment = Enrollment { ..two_modules(), leaves: [span("09-01", "09-10")] }
  settled = assess(enrollment, departure("09-05", "09-02", ["09-02"]), aided()).settlement
    else panic("the student has withdrawn")
  expect settled.fees_kept == 0 and settled.balance == 7 + 1700 - 30 - 3000
}

test "the largest amounts that can be added up are settled" {
  room = Money.units(Int.max_value()) - 1600
  student = departure("09-20", "09-15")
  expect settlement_of(student, Account { paid: room }).balance == 800 - room
  expect settlement_of(student, Account { fees: room }).balance == 800 + room
  expect settlement_of(student, Account { aid: [grant("Pell", room)] }).aid_earned
    == 23058430092136539.52
}
