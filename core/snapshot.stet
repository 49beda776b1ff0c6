// What's saved of one unit, and the record that holds it in the operator's storage.

must only panic explicitly

import bytes { Bytes }
import crc
import ./progress { Progress }
import ./serial { Serial }

const checksum_size = 4

// Storage may limit a record's size, and one that it never takes holds up every save.
const max_reason_size = 1024

// A unit as a new watch should find it, so its playbook has always ended. One whose order was
// forgotten has none, but still has the steps that have run.
pub type Snapshot { pub readonly ran: Set<Text>, pub readonly latest: Progress? }
  claim if @latest is some(playbook) { playbook.outcome is not none }

Snapshot is Bytes

pub fn Snapshot.new(take ran: Set<Text>, take latest: Progress?) -> Snapshot {
  var playbook = latest else return Snapshot { ran, latest: none }
  playbook.stop(:restarted)
  Snapshot { ran, latest: playbook.with_reason_cut(max_reason_size) }
}

pub fn Snapshot.is_withdrawn_or_gone(self) -> Bool {
  @latest is none or @latest?.outcome == :withdrawn
}

// `key` is a serial's text, and `contents` only means something to this package.
pub data Record { key: Text, contents: List<u8> }

pub fn Snapshot.record(self, serial: Serial) -> Record {
  key = "{serial}"
  var contents = bytes.encode(self)
  contents.put_be32(checksum(key, contents))
  Record { key, contents }
}

// Returns none if the record is damaged.
pub fn Snapshot.from_record(record: Record) -> (Serial, Snapshot)? {
  Record { key, contents } = record
  serial = Serial.parse(key) catch _ { return none }
  if "{serial}" != key or contents.size < checksum_size { return none }
  body = contents[..contents.size - checksum_size]
  if contents.be32(body.size) != checksum(key, body) { return none }
  (serial, try bytes.try_decode<Snapshot>(body))
}

// A changed byte in a step's name would let that step run again, and so would another unit's
// contents under this key.
fn checksum(key: Str, body: [u8]) -> u32 { crc.crc32(crc.crc32(0, key), body) }
