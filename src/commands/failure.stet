// Why a command has failed, in the words that the user sees.

// A question with no answer exits with 1, and a file or an argument that can't be used with 2.
pub data Failure { exit_code: u8, message: Text }

pub fn no_answer(message: Str) -> Failure { Failure { exit_code: 1, message } }
pub fn unusable(message: Str) -> Failure { Failure { exit_code: 2, message } }
