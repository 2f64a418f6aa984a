import ./players { Name }

const hex = "00112233445566778899aabbccddeeff"

fn secret_in(text: Str) -> List<u8> {
  codec.from_hex(text.trim_prefix("1-1-")) else panic("a token ends with its secret")
}

test "a token is recognized from its text" (match_id: MatchId, serial: Serial) {
  token = mint(match_id, serial)
  again = parse(token.spell_out()) else panic("the token wasn't read")
  expect (again.match_id, again.serial, again.fingerprint) == (match_id, serial, token.fingerprint)
}

test "each token has a secret of its own" {
  expect mint(1, 1).fingerprint != mint(1, 1).fingerprint
}

test "each bit of a token's text varies, and no byte of it follows another" {
  secrets = List.filled_by(64, _ => secret_in(mint(1, 1).spell_out()))
  expect secrets.all(secret => secret.size == 16)
  for at in 0..16 {
    for bit in 0..8 {
      expect 0 < secrets.count(secret => (secret[at] >> bit) & 1 == 1) < 64
    }

    for earlier in 0..at { expect secrets.any(secret => secret[earlier] != secret[at]) }
  }
}

test "a guess that's wrong in any one bit has another fingerprint" {
  token = mint(1, 1)
  for at in 0..16 {
    for bit in 0..8 {
      var secret = secret_in(token.spell_out())
      secret[at] ^= u8(1) << bit
      guess = parse("1-1-{codec.hex(secret)}") else panic("the guess wasn't read")
      expect guess.fingerprint != token.fingerprint
    }
  }
}

test "text of any other shape isn't a token" {
  expect parse("1-1-{hex}") is not none
  for text in ["", hex, "1-{hex}", "0-1-{hex}", "1-1-{hex}00", "1-1-{hex[2..]}", "1-1-{hex}-"] {
    expect parse(text) is none
  }
}

test "a name, which others see, can't hold a token's secret" { expect Name.of(hex) is none }
