test read_by_words {
  "2.50"          => (250, -2)
  "1200"          => (1200, 0)
  ".125"          => (125, -3)
  "125."          => (125, 0)
  "9999.9999999"  => (99_999_999_999, -7)
  "999999999999"  => (999_999_999_999, 0)
  "2.5"           => none
  "0.12345678"    => none
  "1234567890123" => none
}

test "words and bytes read alike, whatever byte is put wherever in the text" {
  size = each(min_size..=max_size)
  for point in max(size - 8, 0)..=size {
    for at in 0..size {
      var text = copy "908172635445".bytes[..size]
      if point < size { text[point] = '.' }
      for byte in 0..256 {
        text[at] = u8(byte)
        has_early_point = text[..max(size - 8, 0)].has('.')
        expect read_by_words(text) == if has_early_point { none } else { read_by_bytes(text) }
      }
    }
  }
}
