// A refusal ends the process. So a script that expects one runs itself again for each case, with
// some numbers that say which.

import exec
import unix

pub fn with_numbers(case: [Int]) -> exec.RunResult {
  :ok(path) = unix.Process.program_path() else panic("it can't find itself")
  argument = case.map(number => "{number}").join(" ")
  exec.run("{exec.any_program(path)} {exec.any_argument(argument)}", timeout: 60s)
}

// Returns none in the script's first run.
pub fn numbers() -> List<Int>? {
  [argument] = Env.args() else return none
  text = argument.utf8() else panic("it isn't text")
  text.words().map(word => word.to_int() else panic("it isn't a number"))
}
