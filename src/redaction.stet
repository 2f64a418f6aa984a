// Makes a client's line fit for the log. A token in it may be spent, mistyped or cut short and
// still give a seat away. So all that follows `resume` is hidden, and in other lines secrets are
// found by their shape, which is 32 hex digits.

const min_run_digits = 5      // Shorter runs are ratings, or parts of words.
const min_secret_digits = 24  // That's more than a name has, and leaves 36 bits to guess.

// Hex digits with nothing printable between them, so that UTF-16 or a stray byte doesn't split one.
data Run { start: Size, end: Size, digits: Size }

// Only this module can make one.
pub type Redacted { pub readonly text: Text }

// These bytes could be a token's secret, or three quarters of one.
spec fn could_be_secret(line: [u8], from: Int, to: Int) -> Bool {
  0 <= from
    and from + 24 <= to <= line.size
    and every at in from..to { line[at].to_digit(16) is not none }
}

// Up to `end`, the line is any number of spaces and then `resume`, in any letter case.
spec fn says_resume(line: [u8], end: Int) -> Bool {
  6 <= end <= line.size
    and (every at in 0..end - 6 { line[at] == ' ' })
    and every at in 0..6 { line[end - 6 + at].lower_ascii() == "resume"[at] }
}

// Each byte is shown in its place, and only a hex digit is ever hidden.
spec fn hides_only_digits(line: [u8], text: [u8]) -> Bool {
  text.size == line.size and every at, byte in line {
    text[at] == (if 32 <= byte <= 126 { byte } else { '?' })
      or (text[at] == '*' and byte.to_digit(16) is not none)
  }
}

pub fn redact(line: [u8]) -> Redacted {
  claim result.text.size == line.size

  // Whatever follows `resume`, the log shows only where its spaces are.
  claim every end: Int {
    if says_resume(line, end) {
      every at, byte in line {
        result.text[at] == if at < end or byte == ' ' { byte } else { '*' }
      }
    }
  }

  claim (any end: Int { says_resume(line, end) }) or hides_only_digits(line, result.text.bytes)

  // No digit of a secret is shown, wherever it is in the line. The last letter of `resume` is a hex
  // digit too.
  claim every from: Int, to: Int {
    if could_be_secret(line, from, to) {
      every at in from..to { result.text[at] == '*' or says_resume(line, at + 1) }
    }
  }

  Redacted {
    text: if end_of_resume(line) is some(end) { hide_from(line, end) } else { hide_secrets(line) },
  }
}

fn end_of_resume(line: [u8]) -> Size? {
  claim every end: Int {
    says_resume(line, end) == (result is some(found) and found == end)
  }

  start = line.skip(0, " ")
  word = try line.slice(start, start + "resume".size)
  if word.equals_no_case_ascii("resume") { start + word.size } else { none }
}

fn hide_from(line: [u8], start: Size) -> Text {
  proved require says_resume(line, start)

  var text = ""
  for at, byte in line {
    text.push(if at < start or byte == ' ' { byte } else { '*' })
  }

  text
}

// Shows a byte that isn't printable ASCII as `?`, and a digit that may be a secret's as `*`.
fn hide_secrets(line: [u8]) -> Text {
  claim hides_only_digits(line, result.bytes)
  claim every from: Int, to: Int {
    if could_be_secret(line, from, to) {
      every at in from..to { result[at] == '*' }
    }
  }

  runs = find_runs(line)
  has_secret = runs.sum(run => run.digits) >= min_secret_digits
  hidden = runs.filter(run => has_secret or ends_with_token_numbers(line[..run.start]))

  var text = ""
  for at, byte in line {
    invariant text.size == at and every i in 0..at {
      if has_secret and is_hex(line[i]) and runs.any(run => run.start <= i < run.end) {
        text[i] == '*'
      }
    }

    is_hidden = is_hex(byte) and hidden.any(run => run.start <= at < run.end)
    text.push(if is_hidden { '*' } else if is_printable(byte) { byte } else { '?' })
  }

  text
}

spec fn covers(runs: [Run], from: Int, to: Int) -> Bool {
  runs.sum(run => run.digits) >= 24 and runs.any(run => run.start <= from and to <= run.end)
}

fn find_runs(line: [u8]) -> List<Run> {
  claim result.all(run => run.start <= line.size) and result.sum(run => run.digits) <= line.size
  claim every from: Int, to: Int {
    if could_be_secret(line, from, to) { covers(result, from, to) }
  }

  var runs = List<Run>(), start = 0, digits = 0
  for at, byte in line {
    invariant 0 <= start <= at and 0 <= digits <= at - start
    invariant runs.all(run => run.start <= at) and 0 <= runs.sum(run => run.digits) <= start
    invariant every from in 0..=at {
      if (every i in from..at { is_hex(line[i]) }) { start <= from and at - from <= digits }
    }

    invariant every from: Int, to: Int {
      if could_be_secret(line, from, to) and to <= at {
        covers(runs, from, to) or (start <= from and digits >= 24)
      }
    }

    if is_hex(byte) {
      digits += 1
    } else if is_printable(byte) {
      if digits >= min_run_digits { runs.push(Run { start, end: at, digits }) }
      start = at + 1
      digits = 0
    }
  }

  if digits >= min_run_digits { runs.push(Run { start, end: line.size, digits }) }
  runs
}

// Whether the text ends as `1-1-` does, which comes before a token's secret.
fn ends_with_token_numbers(text: [u8]) -> Bool {
  (before, serial) = (text.strip_suffix("-") else return false).cut_last('-')
  serial?.parse_digits(10) is not none and before.last() is some(byte) and byte.is_digit()
}

fn is_hex(byte: u8) -> Bool { byte is '0'..='9' | 'a'..='f' | 'A'..='F' }

fn is_printable(byte: u8) -> Bool { byte is ' '..='~' }
