expect escape("/a b\tc\nd\\e", "") == `/a\040b\011c\012d\134e`.bytes
expect escape("/café#1,2", "") == "/café#1,2".bytes
expect escape("a,b", ",") == `a\054b`.bytes

expect unescape(`/a\040b\011c\012d\134e`) == "/a b\tc\nd\\e".bytes
expect unescape(`\000\043\377`) == [0, '#', 255]

test "an escape is undone only once" {
  expect unescape(`\134040`) == `\040`.bytes
  expect escape(`\040`, "") == `\134040`.bytes
}

test "a backslash that begins no escape stands for itself" {
  word = each(`C:\`, `\\server\share`, `\04`, `\048`, `\400`)
  expect unescape(word) == word.bytes
}

test "any bytes read back" (bytes: [u8], reserved: [u8]) {
  expect unescape(escape(bytes, reserved)) == bytes
}
