fn texts_of_last_lines(unread: Str) -> List<Text> {
  last_lines(unread).map(line => line.utf8_lossy())
}

test "last lines lose their line endings, and a half-typed one is left out" {
  expect texts_of_last_lines("ready\r\n\nleave\ndone") == ["ready", "", "leave"]
  expect texts_of_last_lines(each("", "done")) == []
}

test "last lines stop at one that's too long, or after 32" {
  longest = "x".repeat(256)
  expect texts_of_last_lines("{longest}\r\n{longest}x\ndone\n") == [longest]
  expect last_lines("ready\n".repeat(33)).size == 32
}
