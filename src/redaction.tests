import codec

const secret = "6f1c0b9e52d7483aa0c4e8d19b37f265"

fn shown(line: [u8]) -> Text { redact(line).text }

fn stars(count: Size) -> Text { "*".repeat(count) }

test "a line with no token is shown as it was sent" {
  line = each(
    "  JOIN  Ann 1500.5 ",
    "join {"a".repeat(21)} 1500",
    "join ann {"9".repeat(23)}",
    "join p1-12345 2027-01-07",
    "resum nonsense",
    "resum deadbeef",
    "please resume now",
    " Resume ",
    `{"command": "join", "name": "a\b", "rating": 1500} `.repeat(5),
  )
  expect shown(line) == line
}

test "each byte that isn't printable ASCII is one question mark" {
  for code in 0..256 {
    expect shown([u8(code)]) == if 32 <= code <= 126 { "{Char(u8(code))}" } else { "?" }
  }

  expect shown("zoë\t\r") == "zo????"
}

test "after resume, each byte but a space is hidden" {
  expect shown("resume 12-3-{secret}") == "resume {stars(37)}"
  expect shown("RESUME 1-1-{secret.upper_ascii()} now") == "RESUME {stars(36)} ***"
  expect shown("  rEsUmE  zoë\t ") == "  rEsUmE  ***** "
  expect shown("resume{secret}") == "resume{stars(32)}"
  expect shown("resumed 1") == "resume* *"
}

test "a token's secret is hidden, and the rest of its line is shown" {
  expect shown("resum 12-3-{secret}") == "resum 12-3-{stars(32)}"
  expect shown("RESUM 1-1-{secret.upper_ascii()} now") == "RESUM 1-1-{stars(32)} now"
  expect shown("join {secret} 1500") == "join {stars(32)} 1500"
  expect shown("\{\"token\":\"1-1-{secret}\"}") == "\{\"token\":\"1-1-{stars(32)}\"}"
  expect shown("{secret},{secret}0") == "{stars(32)},{stars(33)}"
}

test "a token that's cut short is hidden" {
  for size in 5..32 {
    expect shown("resum 1-1-{secret[..size]}") == "resum 1-1-{stars(size)}"
  }

  for size in 24..32 { expect shown(secret[..size]) == stars(size) }
}

test "a token in UTF-16 is hidden" {
  line = "resume 1-1-{secret}".bytes.flat_map(byte => [byte, 0])
  expect shown(line) == "r?e?s?u?m?e? ?1?-?1?-?{"*?".repeat(32)}"
}

test "a stray byte anywhere in a secret leaves at least 28 of its digits hidden" {
  for at in 0..=32 {
    for stray in 0..256 {
      text = shown(concat([secret[..at], [u8(stray)], secret[at..]]))
      expect text.count("*") >= 28
    }
  }
}

test "a token that's sent over two lines has at least 9 digits hidden" {
  word = each("resume", "resum")
  for at in 0..=32 {
    expect (shown("{word} 1-1-{secret[..at]}") + shown(secret[at..])).count("*") >= 9
  }
}

test "whatever surrounds a secret, what's shown doesn't depend on it" (
  before: List<u8>,
  bytes: [u8; 16],
  after: List<u8>,
) {
  // A secret's first digit could be the `e` of `resume`, which is shown.
  if before[before.skip(0, " ")..].equals_no_case_ascii("resum") { return }
  expect shown(concat([before, codec.hex(bytes), after])) == shown(concat([before, secret, after]))
}
