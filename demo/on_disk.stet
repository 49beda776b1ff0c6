// Keeps one order in a folder, which has to exist. Kill it partway and run it again, and it lists
// the order as restarted. Then add `took-effect`, to say that the interrupted step did its work.
//
//     stet run demo/on_disk.stet -- FOLDER [took-effect]

import bytes { Bytes }
import io
import onu { Desk, Event, Playbook, Record, Serial }
import tasks

// All the records are in one file, which each save replaces whole. That suits some thousands of
// serials. For many more, use a database with a row for each record.
data Orders is Bytes { contents_by_key: Map<Text, List<u8>> }

data NotOrders {}

type OrderFile { path: Path }

fn OrderFile.read(self) -> Orders {
  // Only a file that's missing means that there are no orders.
  saved = io.read(@path) catch io.Error { reason: :missing, .. } {
    return Orders { contents_by_key: Map() }
  }

  bytes.try_decode<Orders>(saved) else fail NotOrders {}
}

fn OrderFile.write(self, records: [Record]) {
  var orders = @read()
  for record in records { orders.contents_by_key[record.key] = record.contents }
  io.save(@path, bytes.encode(orders))
}

OrderFile is onu.Storage {
  fn load(self) -> onu.Storage.load {
    orders = @read() catch problem {
      Log.line("can't load the orders: {problem}")
      return :failed
    }

    :loaded(orders.contents_by_key.map((key, contents) => Record { key, contents }))
  }

  fn save(self, records: [Record]) -> onu.Storage.save {
    @write(records) catch problem {
      Log.line("can't save the orders: {problem}")
      return :failed
    }

    :saved
  }
}

fn playbook() -> Playbook {
  var steps = Playbook.new()
  for name in ["vlan", "profile", "billing"] {
    steps.add(name, serial => {
      Console.print("  {serial}: {name}")
      _ = tasks.sleep(2s)
    })
  }

  steps
}

fn take_order(desk: Desk, serial: Serial, took_effect: Bool) {
  if desk.report(serial) is none {
    desk.attach(serial, playbook(), report => Console.print("{report}"))
  } else {
    desk.resume(serial, playbook(), report => Console.print("{report}"), took_effect)
  }
}

fn carry_on(folder: Path, took_effect: Bool) {
  _lock = io.lock("{folder}/", 0s)  // The storage is for one watch at a time.
  serial = Serial.parse("HWTC1A2B3C4D")
  with onu.Terminal = OneUnit { serial }, onu.Storage = OrderFile { path: "{folder}/orders" } {
    onu.watch_with_storage(desk => {
      for report in desk.list() { Console.print("found {report}") }
      take_order(desk, serial, took_effect) catch refusal { Console.print("refused: {refusal}") }
    })
  }
}

fn main() -> u8 {
  match Env.args() {
    [folder] => carry_on("{folder}", took_effect: false)
    [folder, word] if word == "took-effect" => carry_on("{folder}", took_effect: true)
    else => return io.report(2, "usage: on_disk FOLDER [took-effect]")
  }

  0
}

// A terminal whose one unit stays plugged in.
type OneUnit { serial: Serial }

OneUnit is onu.Terminal {
  fn next_events(self, from_scratch: Bool) -> onu.Terminal.next_events {
    if from_scratch {
      return :events([Event { serial: @serial, state: :operational }])
    }

    _ = tasks.sleep(forever)
    :canceled
  }
}
