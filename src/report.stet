// An assessment, written for a person to read.
import printf
import unicode
import ./accounts { Settlement }
import ./scales { Money }
import ./tuition { Assessment, CourseRefund, Withdrawal }

pub fn text(assessment: Assessment) -> Text {
  days = "Days completed: {assessment.days_completed} of {assessment.days_scheduled} scheduled\n"
  match assessment.standing {
    :withdrew(withdrawal) => {
      settled = assessment.settlement.map(settlement => settlement_text(settlement)) else ""
      "Withdrew, effective {withdrawal.effective_date}\n{days}{refunds_text(withdrawal)}{settled}"
    }
    :between_modules(next) => {
      course = printf.replace_control_chars(next.course)
      "Not withdrawn: between modules, and due back for {course} by {next.return_by}\n{days}"
    }
    :on_leave(leave) => "Not withdrawn: on leave, and due back by {leave.return_by}\n{days}"
    :finished => "Not withdrawn: finished the term\n{days}"
  }
}

fn refunds_text(withdrawal: Withdrawal) -> Text {
  var rows: List<List<Text>> = [["Course", "Days", "Earned", "Refund", "Refund drops to"]]
  for course in withdrawal.courses { rows.append(rows_of(course)) }

  columns = unicode.format_table(rows, [:left, :right, :right, :right])
  "Refund due: {withdrawal.total_refund}\n\n{columns}"
}

// A course's first drop is on its own row, and each further one has a row below.
fn rows_of(course: CourseRefund) -> List<List<Text>> {
  drops = course.drops.map(drop => "{drop.refund} on {drop.on}")
  var rows: List<List<Text>> = [
    [
      course.course,
      "{course.days_completed}/{course.days_scheduled}",
      "{course.earned}",
      "{course.refund}",
      drops.first() else "(never drops)",
    ],
  ]

  for at in 1..drops.size { rows.push(["", "", "", "", drops[at]]) }
  rows
}

fn settlement_text(settlement: Settlement) -> Text {
  aid = if settlement.awards.is_empty() { "" } else { aid_text(settlement) }
  "{aid}\nFees kept: {settlement.fees_kept}\n{balance_text(settlement.balance)}\n"
}

fn aid_text(settlement: Settlement) -> Text {
  earned = "{settlement.percent_earned}%, {settlement.aid_earned} of {settlement.aid_total}"
  all_earned = settlement.all_earned_on.map(date => "All aid is earned from {date}\n") else ""

  var rows: List<List<Text>> = [
    ["Award", "Disbursed", "Due late", "School returns", "Student repays"],
  ]
  for award in settlement.awards {
    rows.push([
      award.name,
      "{award.disbursed}",
      "{award.late}",
      "{award.school_returns}",
      "{award.student_repays}",
    ])
  }

  columns = unicode.format_table(rows, [:left, :right, :right, :right, :right])
  "\nAid earned: {earned}\n{all_earned}\n{columns}"
}

fn balance_text(balance: Money) -> Text {
  if balance > 0 {
    "Student owes the school: {balance}"
  } else if balance < 0 {
    "School owes the student: {balance.abs()}"
  } else {
    "Nothing is owed"
  }
}
