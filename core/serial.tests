test "a serial is shown in upper case" { expect "{Serial.parse("hwTc09afAF12")}" == "HWTC09AFAF12" }

test "serials that differ only in case name the same unit" {
  units = Set.of(["HWTC1A2B3C4D", "hwtc1a2b3c4d", "HWTC1A2B3C4E"].map(text => Serial.parse(text)))
  expect units.size == 2
}

test "anything but four letters and eight hexadecimal digits is refused" {
  text = each(
    "",
    "HWTC1A2B3C4",
    "HWTC1A2B3C4D5",
    "HWT01A2B3C4D",
    "HWTCGA2B3C4D",
    "HWTC1A2B3C4g",
    "HWTC+A2B3C4D",
    "HWTC-1A2B3C4D",
    " HWTC1A2B3C4D",
    "HWTC1A2B3C4D\n",
    "ÉTC1A2B3C4D",
    "485754431A2B3C4D",
  )
  expect Serial.parse(text) fails InvalidSerial {}
}

test "a refusal says what a serial looks like" {
  expect "{InvalidSerial {}}" == "a serial is four letters followed by eight hexadecimal digits"
}
