// Runs the real main on a simulated machine. This file has the helpers, and the tests of reading
// and printing. The main_*.tests files beside it each take one subject.
import server/scenarios { CommandResult, run_command }
import ./inputs { Input, example, example_between_modules, example_on_leave }

const example_file: Str = embed "../examples/withdrawal.json"

// The machine has the example in a file named "in".
pub fn with_tool(scene: fn()) {
  scenarios.run(main, autostart: false, files: [("in", example_file)], scene)
}

pub fn run_on(input: Input, args: Str = "") -> CommandResult {
  run_command(args, input: input.text())
}

pub fn expect_report(input: Input, report: Str) {
  expect run_on(input) == CommandResult { stdout: "{report}\n" }
}

// The JSON that's expected is given in pieces, without its spacing.
pub fn expect_json(input: Input, pieces: [Str]) {
  expect run_on(input, "--json") == CommandResult { stdout: json.pretty(pieces.join("")) + "\n" }
}

// The library refuses the records, with exactly this message.
pub fn expect_refusal(input: Input, message: Str) {
  expect run_on(input) == CommandResult { exit_code: 1, stderr: "tuition: {message}\n" }
}

// The records are refused as they're read. The JSON reader words the rest of the message.
pub fn expect_unreadable(text: Str, part_of_message: Str) {
  result = run_command("", input: text)
  expect result.exit_code == 1 and result.stdout == ""
  expect result.stderr.contains(part_of_message)
}

test "a withdrawal is read from a file or from standard input" with scenarios {
  with_tool(() => {
    result = run_command("in --json")
    expect result == run_command("--json", input: example_file)
    expect result.exit_code == 0 and result.stderr == ""
    expect result.stdout
      == json.pretty(
        [
          `{"standing":{"status":"withdrew","effective_date":"2026-09-25","total_refund":1950.70,`,
          `"courses":[{"course":"Writing","days_completed":19,"days_scheduled":87,`,
          `"refund":900.00,"earned":900.00,"drops":[`,
          `{"on":"2026-08-31","refund":1620.00},{"on":"2026-09-09","refund":900.00},`,
          `{"on":"2026-09-28","refund":450.00},{"on":"2026-10-20","refund":0.00}]},`,
          `{"course":"Statistics I","days_completed":19,"days_scheduled":40,`,
          `"refund":300.20,"earned":450.30,"drops":[`,
          `{"on":"2026-09-04","refund":300.20},{"on":"2026-09-27","refund":0.00}]},`,
          `{"course":"Statistics II","days_completed":0,"days_scheduled":38,`,
          `"refund":750.50,"earned":0.00,"drops":[`,
          `{"on":"2026-10-29","refund":300.20},{"on":"2026-11-14","refund":0.00}]}]},`,
          `"days_completed":19,"days_scheduled":87}`,
        ].join("")
      ) + "\n"
  })
}

test "without --json, the report is for a person" with scenarios {
  expected = """
    Withdrew, effective 2026-09-25
    Days completed: 19 of 87 scheduled
    Refund due: 1950.70

    Course          Days  Earned  Refund  Refund drops to
    Writing        19/87  900.00  900.00  1620.00 on 2026-08-31
                                          900.00 on 2026-09-09
                                          450.00 on 2026-09-28
                                          0.00 on 2026-10-20
    Statistics I   19/40  450.30  300.20  300.20 on 2026-09-04
                                          0.00 on 2026-09-27
    Statistics II   0/38    0.00  750.50  300.20 on 2026-10-29
                                          0.00 on 2026-11-14
    """
  with_tool(() => {
    expect run_command("in") == CommandResult { stdout: expected + "\n" }
  })
}

test "a student between modules has no refunds" with scenarios {
  expected = [
    `{"standing":{"status":"between_modules","course":"Statistics II","return_by":"2026-10-26"},`,
    `"days_completed":19,"days_scheduled":87}`,
  ]
  with_tool(() => expect_json(example_between_modules(), expected))
}

test "a student on leave, or one who finished, has no refunds" with scenarios {
  on_leave = [
    `{"standing":{"status":"on_leave","return_by":"2026-09-21"},`,
    `"days_completed":12,"days_scheduled":94}`,
  ]
  finished = [`{"standing":{"status":"finished"},"days_completed":87,"days_scheduled":87}`]
  with_tool(() => {
    expect_json(example_on_leave(), on_leave)
    expect_json(example().with_departure("12-11", "12-11"), finished)
  })
}

test "a missing file or a wrong option exits with 2" with scenarios {
  with_tool(() => {
    expect run_command("x")
      == CommandResult { exit_code: 2, stderr: "tuition: \"x\": no such file or folder\n" }
    expect run_command("--wrong").exit_code == 2
  })
}
