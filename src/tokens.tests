import ./players { Name }

const hex = "00112233445566778899aabbccddeeff"

test "a token is recognized from its text" (match_id: MatchId, serial: Serial) {
  token = mint(match_id, serial)
  again = parse(token.spell_out()) else panic("the token wasn't read")
  expect (again.match_id, again.serial, again.fingerprint) == (match_id, serial, token.fingerprint)
}

test "each token has a secret of its own" {
  expect mint(1, 1).fingerprint != mint(1, 1).fingerprint
}

test "text of any other shape isn't a token" {
  expect parse("1-1-{hex}") is not none
  for text in ["", hex, "1-{hex}", "0-1-{hex}", "1-1-{hex}00", "1-1-{hex[2..]}", "1-1-{hex}-"] {
    expect parse(text) is none
  }
}

test "a name, which others see, can't hold a token's secret" { expect Name.of(hex) is none }
