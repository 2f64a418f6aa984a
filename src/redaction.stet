// Makes a client's line fit for the log. A token in it may be spent, mistyped or cut short and
// still give a seat away, so secrets are found by their shape, which is 32 hex digits.

const min_run_digits = 5      // Shorter runs are ratings, or parts of words.
const min_secret_digits = 24  // That's more than a name has, and leaves 36 bits to guess.

// Hex digits with nothing printable between them, so that UTF-16 or a stray byte doesn't split one.
data Run { start: Size, end: Size, digits: Size }

// Only this module can make one.
pub type Redacted { pub readonly text: Text }

// Shows a byte that isn't printable ASCII as `?`, and a digit that may be a secret's as `*`.
pub fn redact(line: [u8]) -> Redacted {
  runs = find_runs(line)
  has_secret = runs.sum(run => run.digits) >= min_secret_digits
  hidden = runs.filter(run => has_secret or ends_with_token_numbers(line[..run.start]))

  var text = ""
  for at, byte in line {
    is_hidden = is_hex(byte) and hidden.any(run => run.start <= at < run.end)
    text.push(if is_hidden { '*' } else if is_printable(byte) { byte } else { '?' })
  }

  Redacted { text }
}

fn find_runs(line: [u8]) -> List<Run> {
  var runs = List<Run>(), start = 0, digits = 0
  for at, byte in line {
    if is_hex(byte) {
      digits += 1
    } else if is_printable(byte) {
      if digits >= min_run_digits { runs.push(Run { start, end: at, digits }) }
      start = at + 1
      digits = 0
    }
  }

  if digits >= min_run_digits { runs.push(Run { start, end: line.size, digits }) }
  runs
}

// Whether the text ends as `1-1-` does, which comes before a token's secret.
fn ends_with_token_numbers(text: [u8]) -> Bool {
  (before, serial) = (text.strip_suffix("-") else return false).cut_last('-')
  serial?.parse_digits(10) is not none and before.last() is some(byte) and byte.is_digit()
}

fn is_hex(byte: u8) -> Bool { byte is '0'..='9' | 'a'..='f' | 'A'..='F' }

fn is_printable(byte: u8) -> Bool { byte is ' '..='~' }
