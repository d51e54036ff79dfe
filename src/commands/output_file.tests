import system { FakeDisk }

fn may_replace_file_of(contents: [u8]) -> Bool {
  with Fs, Disk, FileInfo, FileControl = FakeDisk.new() {
    io.save("output", contents)
    may_replace("output")
  }
}

test "no text may be replaced, however much it looks like an index" {
  for shared in 0..=index_file.magic.size {
    start = index_file.magic[..shared]
    expect start.is_empty() or not may_replace_file_of(start)
    for byte in 0..=255 {
      if byte < ' ' and not "\t\n\r".has(u8(byte)) { continue }
      expect not may_replace_file_of(concat([start, [u8(byte)], " steel 1 at 0 0 0\n"]))
    }
  }
}

test "an index of any version may be replaced, even if only its header is left" {
  expect may_replace_file_of(concat([index_file.magic, [u8(each(1..=index_file.version + 1))]]))
}
