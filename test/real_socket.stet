// Hears the terminal over a real socket, whose events reach the watch later than a fake's do. The
// customer unplugs during a step that holds the core, as a call of a blocking library would.

import net
import onu { Event, Playbook, Serial, UnitState }
import streams
import tasks

const max_line_bytes = 64

// Reads the states of one unit, a line at a time.
type SocketTerminal { connection: net.Conn, lines: streams.LineReader, serial: Serial }

SocketTerminal is onu.Terminal {
  fn next_events(edit self, _from_scratch: Bool) -> onu.Terminal.next_events {
    has_line = @connection.next_line(edit @lines) catch _ { false }
    if not has_line { return :lost }
    state = UnitState.from_name(@lines.line().utf8_lossy()) else return :lost
    :events([Event { serial: @serial, state }])
  }
}

fn hold_the_core(time: Duration) {
  began = Clock.monotonic()
  while Clock.monotonic() - began < time {}
}

fn main() -> u8 {
  serial = Serial.parse("HWTC0000000A")
  listener = net.listen("127.0.0.1", 0)
  number = net.LocalPort.of_conn(listener) else panic("a TCP listener has a port")
  port = net.Port.of(number) else panic("the system picked it")
  connection = net.connect("127.0.0.1", port)
  :ok(terminals_end) = listener.next_client() else panic("the connection has been made")
  lines = streams.LineReader.new(max_line_bytes)

  with onu.Terminal = SocketTerminal { connection, lines, serial } {
    onu.watch(desk => {
      var playbook = Playbook.new()
      playbook.add("vlan", _ => {
        terminals_end.add("deregistered\n")
        hold_the_core(100ms)
      })

      playbook.add("billing", _ => Console.print("billed"))
      desk.attach(serial, playbook, report => {
        Console.print("{report}")
        if "{report}" != "HWTC0000000A deregistered: vlan interrupted, billing canceled" {
          tasks.quit(1)
        }
      })

      terminals_end.add("operational\n")
    })
  }

  0
}
