// What the command's tests share. They run the real main on a simulated machine.
import server/scenarios { CommandResult, run_command, write_file }
import /src/main { example_policy, with_example }

// `with_example`, with a commission of 4% in the policy.
pub fn with_commission(scene: fn()) {
  with_example(() => {
    add_to_policy(`"commission_percent": 4`)
    scene()
  })
}

// Runs the command on a sheet with these rows.
pub fn run_on(rows: Str, options: Str) -> CommandResult {
  write_file("sheet", "at,event,buyer,project,broker,unit,same_as,price,amount\n{rows}\n")
  run_command("policy sheet {options}")
}

// Makes the policy the example's with these fields, in place of any that were added before.
pub fn add_to_policy(fields: Str) {
  write_file("policy", concat(["\{{fields},", example_policy[1..]]))
}

pub fn printing(lines: Str) -> CommandResult { CommandResult { stdout: "{lines}\n" } }

pub fn failing(exit_code: u8, message: Str) -> CommandResult {
  CommandResult { exit_code, stderr: "protection: {message}\n" }
}

// `answer`, with one more warning about the sheet.
pub fn warned(answer: CommandResult, line: Int, message: Str) -> CommandResult {
  warning = "protection: warning: sheet: line {line}: {message}\n"
  CommandResult { ..answer, stderr: answer.stderr + warning }
}
