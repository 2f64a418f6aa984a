// Reconnect tokens. Only this module can see a token's secret, and no port will carry one, so it
// can't be logged or printed by accident.
import codec
import sha256

const secret_size = 16

sealed Hidden

pub type MatchId = Int where it >= 1

// A token's number within its match. No number is issued twice.
pub type Serial = Int where it >= 1

// What a seat keeps of its token. That's enough to recognize the token, but not to send it again.
pub type Fingerprint = [u8; 32]

pub type Token {
  pub readonly match_id: MatchId,
  pub readonly serial: Serial,
  pub readonly fingerprint: Fingerprint,
  secret: Hidden<[u8; secret_size]>,
}
  // Whether it was minted or read, nothing short of the whole secret gives its fingerprint.
  claim @fingerprint == sha256.sha256(bytes_of(@secret))

// Only for claims, which can't say `reveal` themselves.
fn bytes_of(secret: Hidden<[u8; secret_size]>) -> [u8; secret_size] { reveal secret }

pub fn mint(match_id: MatchId, serial: Serial) -> Token {
  claim result.match_id == match_id and result.serial == serial

  // The secret is 128 bits, all of them drawn at random by this call.
  claim any Random.bytes(count) returned drawn { count == 16 and drawn == bytes_of(result.secret) }

  with_secret(match_id, serial, Random.bytes(secret_size))
}

// Reads what a client presents. It's for the seat to say whether that's its token.
pub fn parse(text: Str) -> Token? {
  [match_id, serial, hex] = text.split('-').list() else return none
  secret = try codec.from_hex(hex)
  if secret.size != secret_size { return none }

  with_secret(
    try MatchId.of(try match_id.parse_digits(10)),
    try Serial.of(try serial.parse_digits(10)),
    secret,
  )
}

// The only way to get a token's text. package.stet lets only the protocol call it.
pub fn Token.spell_out(self) -> Text { "{@match_id}-{@serial}-{codec.hex(reveal @secret)}" }

fn with_secret(match_id: MatchId, serial: Serial, bytes: [u8]) -> Token {
  require bytes.size == secret_size

  var secret: [u8; secret_size] = [0; secret_size]
  for at in 0..secret_size { secret[at] = bytes[at] }
  Token { match_id, serial, fingerprint: sha256.sha256(secret), secret: Hidden(secret) }
}
