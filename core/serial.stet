// The serial number that names an ONU.

must not panic

const vendor_size = 4
const serial_size = 12

// The text is kept in upper case, so serials that differ only in case are equal.
pub type Serial { upper: Text }

Serial is Ordered

Serial is Shown {
  fn text(self) -> Text { @upper }
}

pub data InvalidSerial {}

InvalidSerial is Shown {
  fn text(self) -> LogLine {
    "a serial is four letters followed by eight hexadecimal digits"
  }
}

// Reads a serial such as "HWTC1A2B3C4D", in either case.
pub fn Serial.parse(text: Str) -> Serial fails InvalidSerial {
  claim succeeds == is_well_formed(text)
  claim if succeeds { result.upper == text.upper_ascii() }

  if text.size != serial_size { fail InvalidSerial {} }
  for at, byte in text.bytes {
    fits = if at < vendor_size { byte.is_letter() } else { byte.to_digit(16) is not none }
    if not fits { fail InvalidSerial {} }
  }

  Serial { upper: text.upper_ascii() }
}

spec fn is_well_formed(text: Str) -> Bool {
  text.size == 12
    and every at in 0..4 { text[at] is 'A'..='Z' | 'a'..='z' }
    and every at in 4..12 { text[at] is '0'..='9' | 'A'..='F' | 'a'..='f' }
}

// One unit never has two names, and two units never share one.
pub proof fn only_case_is_ignored(a: Str, b: Str) {
  require is_well_formed(a), is_well_formed(b)
  claim (Serial.parse(a) == Serial.parse(b))
    == every at in 0..12 { a[at].lower_ascii() == b[at].lower_ascii() }
}
