import codec
import ./progress { Outcome }

fn serial() -> Serial { Serial.parse("HWTC0000000A") }

fn halfway() -> Snapshot {
  var playbook = Progress.new(["vlan", "profile", "billing"], skipped: 1)
  expect playbook.start_step() == 1
  Snapshot.new(Set.of(["profile"].map(name => copy name)), playbook)
}

test "a record reads back as it was written" (snapshot: Snapshot) {
  expect Snapshot.from_record(snapshot.record(serial())) == (serial(), snapshot)
}

test "an unfinished playbook is saved as restarted" {
  expect "{(try halfway().latest).report(serial())}"
    == "HWTC0000000A restarted: vlan done, profile interrupted, billing canceled"
}

type Padding = Int where 1000 <= it <= 1030

test "a reason is saved with as many whole characters as fit in 1,024 bytes" (
  padding: Padding,
  ending: Text,
) {
  reason = "x".repeat(padding) + ending
  var fitting = ""
  for char in reason.chars {
    if fitting.size + char.utf8_size() > 1024 { break }
    fitting.push_char(char)
  }

  var playbook = Progress.new(["vlan"])
  expect playbook.start_step() == 0
  playbook.finish_step(reason)
  (_, saved) = try Snapshot.from_record(Snapshot.new(Set(), playbook).record(serial()))
  expect saved.latest?.outcome == :failed(fitting)
}

test "a record that has been cut, or has had a bit changed, is damaged" {
  whole = halfway().record(serial())
  for at in 0..whole.contents.size {
    expect Snapshot.from_record(Record { ..whole, contents: copy whole.contents[..at] }) is none
    for bit in 0..8 {
      var changed = copy whole
      changed.contents[at] ^= u8(1 << bit)
      expect Snapshot.from_record(changed) is none
    }
  }
}

test "a record that's under another key is damaged" {
  key = each("HWTC0000000B", "hwtc0000000a", "", "notes.txt")
  expect Snapshot.from_record(Record { ..halfway().record(serial()), key }) is none
}

// These have a snapshot's layout, and none of its rules.
data AnyPlaybook { names: List<Text>, skipped: Int = 0, started: Int, done: Int, outcome: Outcome? }
data AnySnapshot is Bytes { ran: List<Text>, latest: AnyPlaybook? }

fn is_readable(snapshot: AnySnapshot) -> Bool {
  var contents = bytes.encode(snapshot)
  contents.put_be32(checksum("HWTC0000000A", contents))
  Snapshot.from_record(Record { key: "HWTC0000000A", contents }) is not none
}

test "a record with a good checksum is damaged if no unit could have been in that state" {
  good = AnyPlaybook { names: ["vlan", "billing"], started: 1, done: 0, outcome: :restarted }
  expect is_readable(AnySnapshot { ran: ["vlan"], latest: good })
  expect is_readable(AnySnapshot { ran: ["vlan"], latest: none })  // Its order was forgotten.
  bad = each(
    AnyPlaybook { ..good, started: 2 },
    AnyPlaybook { ..good, started: 3, done: 3 },
    AnyPlaybook { ..good, outcome: :completed },
    AnyPlaybook { ..good, outcome: none },
  )
  expect not is_readable(AnySnapshot { ran: ["vlan"], latest: bad })
}

test "a long reason that an earlier version saved still reads" {
  long = AnyPlaybook { names: ["vlan"], started: 1, done: 0, outcome: :failed("x".repeat(70_000)) }
  expect is_readable(AnySnapshot { ran: ["vlan"], latest: long })
}

fn read_hex(hex: Str) -> Snapshot? {
  (_, snapshot) =
    try Snapshot.from_record(Record { key: "HWTC0000000A", contents: try codec.from_hex(hex) })
  snapshot
}

test "a record that was saved before orders could be forgotten still reads" {
  hex = "82360309578508816a9782a699cbc7dbc0add86344766c616e4770726f66696c654762696c6c696e67"
    + "0100026244766c616e4770726f66696c653fea8208"
  snapshot = try read_hex(hex)
  expect snapshot.ran.keys() == ["vlan", "profile"]
  expect "{(try snapshot.latest).report(serial())}"
    == "HWTC0000000A restarted: vlan done, profile interrupted, billing canceled"
}
