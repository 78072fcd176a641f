// Why a run stops, and the exit code that says so.

pub table Cause   | exit_code: u8 {
  bad_input       | 1
  unreadable      | 2
  would_overwrite | 2
  output_lost     | 3
  old_module      | 4
}

pub data Failure { cause: Cause, message: Text }
