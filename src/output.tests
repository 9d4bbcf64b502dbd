test "wherever the lines were cut, each one that isn't whole is repeated, under the first" {
  lines = "lot\n  a\n  é\n"
  written = each(0..lines.size)
  whole = lines.bytes[..written].count(byte => byte == '\n')
  expect unprinted(lines, written).utf8_lossy()
    == ["lot\n  a\n  é\n", "lot\n  a\n  é\n", "lot\n  é\n"][whole]
}
