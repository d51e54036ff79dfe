// Why a file can't be used as an index.
pub table BadIndex | message: Str {
  not_an_index     | "this isn't a parts index"
  other_version    | "this index is from another version of the program, so fold the model again"
  damaged          | "this index is damaged, so fold the model again"
}
