test "a spelling has the same label either way, whatever follows it" {
  var spellings = Spellings(), shapes = Store()
  text = "a bcdefghijklmnopqrstuvwxyz".bytes
  for _ in 0..2 {
    for size in 3..=text.size {
      expect spellings.label_id_at(edit shapes, text, size) == size - 3
      expect spellings.label_id(edit shapes, text[..size]) == size - 3
    }
  }

  expect spellings.label_id_at(edit shapes, concat(["a b", [u8(0); 24]]), 4) fails :bad_name
}
