fn press(edit buffer: Buffer, key: tui.Key, mods: tui.Mods = :plain) {
  expect buffer.handle(:key(key, mods), 10)
}

test "moving down keeps its column across a short line, and stops at the last line" {
  var buffer = Buffer.new("Açaí 18,00\nx\nFeijoada 42,00")
  press(edit buffer, :end)
  press(edit buffer, :down)
  expect (buffer.row(), buffer.column()) == (1, 1)
  press(edit buffer, :page_down)
  expect (buffer.row(), buffer.column()) == (2, 10)
  press(edit buffer, :home)
  press(edit buffer, :up)
  expect (buffer.row(), buffer.column()) == (1, 0)
}

test "Enter splits a line, and undo and redo reverse it" {
  var buffer = Buffer.new("ab")
  press(edit buffer, :right)
  press(edit buffer, :enter)
  expect buffer.text() == "a\nb" and buffer.row() == 1
  press(edit buffer, :char('z'), :ctrl)
  expect buffer.text() == "ab"
  press(edit buffer, :char('y'), :ctrl)
  expect buffer.text() == "a\nb"
}

test "the caret can go anywhere in any text" (text: Text, row: i8, column: u8) {
  var buffer = Buffer.new(text)
  buffer.go_to(row, column)
  expect buffer.text() == text and buffer.column() <= column
}
