// Why a run stops, and the code that it exits with.

pub table Cause | exit_code: u8 {
  refused       | 1
  bad_arguments | 2
  unreadable    | 2
  unwritable    | 3
}

pub data Failure { cause: Cause, message: Text }

pub fn bad_arguments(message: Str) -> Failure { Failure { cause: :bad_arguments, message } }
