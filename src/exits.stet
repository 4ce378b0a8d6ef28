// How a command ends: its message on standard error, and its exit code. Code 2, for a wrong command
// line, comes from std/cli.
import io
import system
import ./damage { Damaged }
import ./opening { NoStore }
import ./reading { BadRow }
import ./refusals { Refused }

const succeeded = 0
const refused = 1
const file_failed = 3
const damaged = 4

// Returns the command's exit code, or else reports its failure and returns the code for that.
pub fn code_of(command: fn() -> u8 fails Refused | BadRow | NoStore | io.Error | Damaged) -> u8 {
  command() catch failure {
    match failure {
      Refused(refusal) => report(refused, refusal.why)
      BadRow(bad) => report(refused, "row {bad.number}: {bad.mistake.message}")
      NoStore(_) => report(refused, "there's no store in that folder")
      io.Error(e) => report(file_failed, "{e}")
      Damaged(damage) => report_damage(damage)
    }
  }
}

pub fn report_work(work: Str) -> u8 { report(succeeded, work) }

pub fn report_damage(damage: Damaged) -> u8 {
  report(damaged, "the store is damaged: {damage.what}")
}

fn report(exit_code: u8, message: Str) -> u8 {
  io.report(exit_code, "boundary: {system.unquoted_line(message)}")
}
