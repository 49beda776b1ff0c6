// Takes two orders. One customer plugs their unit in and leaves it, and the other unplugs theirs
// halfway through. Replace the two providers with ones that talk to your own systems.

import onu { Event, Playbook, Serial, UnitState }
import tasks

data Order { serial: Text, vlan: Int, profile: Text, address: Text }

// The line terminal's commands and the billing system, as one service.
port Provisioning {
  send(serial: Serial, command: Str) within 30s -> accepted | rejected
}

data NotAccepted { command: Text }

fn send(serial: Serial, command: Str) {
  if Provisioning.send(serial, command) is not :accepted { fail NotAccepted { command } }
}

fn playbook_for(order: Order) -> Playbook {
  var playbook = Playbook.new()
  playbook.add("vlan", serial => send(serial, "assign VLAN {order.vlan}"))
  playbook.add("profile", serial => send(serial, "push profile {order.profile}"))
  playbook.add("address", serial => send(serial, "set management address {order.address}"))
  playbook.add("billing", serial => send(serial, "confirm with billing"))
  playbook
}

fn main() {
  orders = [
    Order { serial: "HWTC1A2B3C4D", vlan: 100, profile: "1G", address: "192.0.2.10" },
    Order { serial: "alcl00c0ffee", vlan: 200, profile: "300M", address: "192.0.2.11" },
  ]
  terminal = ScriptedTerminal {
    script: [
      scripted(200ms, "hwtc1a2b3c4d", :registered),
      scripted(200ms, "hwtc1a2b3c4d", :operational),
      scripted(1s, "ALCL00C0FFEE", :operational),
      scripted(300ms, "ALCL00C0FFEE", :deregistered),
    ],
  }

  with onu.Terminal = take terminal, Provisioning = PrintedCommands {} {
    onu.watch(
      desk => for order in orders {
        desk.attach(
          Serial.parse(order.serial),
          playbook_for(order),
          report => Console.print("{report}"),
        ) catch problem {
          // A failure that left this closure would end the watch, and every other order with it.
          Log.line("refused the order for {order.serial}: {problem}")
        }
      }
    )
  }
}

type PrintedCommands {}

PrintedCommands is Provisioning {
  fn send(self, serial: Serial, command: Str) -> Provisioning.send {
    Console.print("  {serial}: {command}")
    if tasks.sleep(200ms) is :woke { :accepted } else { :canceled }
  }
}

// Reports each event after its delay. It starts with no units and is never lost, so it has nothing
// to add when it's asked from scratch.
type ScriptedTerminal { script: List<(Duration, Event)> }

fn scripted(delay: Duration, serial: Str, state: UnitState) -> (Duration, Event) {
  (delay, Event { serial: Serial.parse(serial), state })
}

ScriptedTerminal is onu.Terminal {
  fn next_events(edit self, _from_scratch: Bool) -> onu.Terminal.next_events {
    delay = if @script.first() is some(next) { next.0 } else { forever }
    if tasks.sleep(delay) is not :woke { return :canceled }
    (_, event) = @script.remove(0)
    Console.print("{event.serial} is {event.state}")
    :events([event])
  }
}
