// Why a file can't be used as an index.
pub table BadIndex | message: Str {
  not_an_index     | "this isn't a parts index"
  other_version    | "this index is from another version of the program, so fold the model again"
  damaged          | "this index is damaged, so fold the model again"
}

// Every count in a real model fits in an Int, so one that doesn't is from a forged file.
pub fn add_counts(a: Int, b: Int) -> Int { a.checked_add(b) else fail BadIndex.damaged }
pub fn multiply_counts(a: Int, b: Int) -> Int { a.checked_mul(b) else fail BadIndex.damaged }
