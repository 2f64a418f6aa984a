test "a name and a rating are read up to their limits" {
  longest = "a".repeat(20)
  expect parse_command("join {longest} 100000") is some(:join(name, 100_000)) and name == longest
  expect parse_command("join A_b-9 0") is some(:join("A_b-9", 0))
}

test "a bad name is refused" {
  name = each("aaaaaaaaaaaaaaaaaaaaa", "a:b", "zoë", "a\u{1b}[2J")
  expect parse_command("join {name} 1500") fails :bad_name
}

test "a bad rating is refused" {
  rating = each("-1", "+1", "100001", "1.5", "high", "99999999999999999999999")
  expect parse_command("join ann {rating}") fails :bad_rating
}

test "any other line is refused" {
  expect parse_command(each("join", "join ann", "join ann 1 2", "leave now")) fails :bad_command
  expect parse_command([0xff]) fails :bad_command
}
