test "the closing blank line is found, however the file was divided into chunks" {
  (text, is_open) = each(("a\n\n", false), ("a\r\n\r\n", false), ("\na\n", true), ("\na\r\n", true))
  var end = FileEnd.new()
  for chunk in text.bytes.chunks(each(1..6)) { expect end.pass(copy chunk) == chunk }
  expect end.is_open_at(text.size) == is_open
  expect not end.is_open_at(text.size - 1)
}
