# onu
A Stet package that attaches a *playbook* of provisioning steps to an ONU's serial. It watches the line terminal's events, and runs the steps in order once that unit is operational, which may be days later. If the unit deregisters first, the running step is interrupted, the rest are canceled, and a report says where the playbook stopped.

## Using it
Add it to your project, and write `may use tasks` below its entry in your package.stet:

    stet add PATH/TO/THIS/FOLDER isp/onu

Provide the port `onu.Terminal`, which passes on your terminal's registration events, and call `watch`:

```stet
import isp/onu { Playbook, Serial }

port Network { assign_vlan(serial: Serial, vlan: Int) within 30s -> assigned | refused }

data VlanNotAssigned {}

fn activate(serial_text: Str, vlan: Int) {
  onu.watch(desk => {
    var playbook = Playbook.new()
    playbook.add("vlan", serial => {
      if Network.assign_vlan(serial, vlan) is not :assigned { fail VlanNotAssigned {} }
    })
    playbook.add("billing", serial => Console.print("bill {serial}"))
    desk.attach(Serial.parse(serial_text), playbook, report => Console.print("{report}"))
  })
}
```

A service calls `watch` once, and takes orders in a loop inside it. demo/main.stet is a whole program with a scripted terminal, which `stet run demo/main.stet` builds and runs.

| Call | What it does |
|-|-|
| `Serial.parse(text)` | Reads four letters and eight hexadecimal digits, in either case, or fails. |
| `playbook.add(name, action)` | Adds a step, which may use your ports, wait and fail. |
| `watch(desk => …)` | Watches the terminal until your code has returned and every playbook has reported. Canceling it stops them all. |
| `desk.attach(serial, playbook, on_end)` | Returns at once, and later calls `on_end` with the report. It fails if the serial has a playbook that's unfinished, if two steps have the same name, or if one with that name has already started in this registration. |
| `desk.report(serial)` | Says how far the serial's latest playbook has come. |
| `desk.withdraw(serial)` | Stops its playbook, and waits for its running step to return, so that another can be attached. It returns false if there was none to stop, but still waits for the step of one that has just ended. |

A report has each step's status, `stopped_at()` for the first that isn't done, and one of these outcomes:

| Outcome | Why the playbook ended |
|-|-|
| `completed` | Every step is done. |
| `failed(reason)` | A step failed. |
| `crashed` | A step panicked, or memory ran out. |
| `deregistered` | The unit deregistered. |
| `terminal_lost` | Your provider answered `lost` after the first step had started, so a deregistration may have been missed. |
| `withdrawn` | You withdrew it. |
| `watch_ended` | The watch was canceled, or your code in it failed. |

- A step is interrupted by canceling its waits, so one that's `interrupted` or has `failed` may still have taken effect.
- The package knows a unit's state only from the events that have reached it. Have your provider pass on all that it holds at each call, and every deregistration.
- Playbooks are kept in memory, and take up to about 10 KB each. After a restart, attach your open orders again.
- Steps run as tasks on the watch's core, so a provider that they change has to be a `shared type`.

## Testing your playbooks
`with onu` gives a test a fake terminal. Inside `watch`, drive it with `onu.plug_in`, `onu.unplug`, `onu.send` and `onu.drop_connection`. A second `watch` in the same test is told each unit's state, as after a restart. demo/main.tests has an example.

## What's proved
- A serial is accepted exactly when it's four letters and eight hexadecimal digits, and two name the same unit exactly when they differ only in case.

The rest is proved of the record that's kept for each unit (core/unit.stet), which decides when a step starts:
- It lets a step start exactly when the unit is operational, the playbook hasn't ended and no step is running, and only when all the earlier steps are done.
- A deregistration marks the running step as interrupted and those after it as canceled. Once a playbook has ended, no step of it starts and its record never changes.
- A step is marked as done only if it was still running and didn't fail.
- It never lets two steps with the same name start in one registration, even in different playbooks.

## What's only tested
- That the tasks keep to that record: each event reaches the right unit, a step's code runs just when the record says so, and an interrupted step's waits are canceled. Simulations try this with operators and the terminal acting at once, and with late answers and cancels.
- That each playbook reports once, including after a panic or a cancel. A report is lost if the process ends, or if memory runs out just as it's delivered.
- Size: test/many_units.stet runs 32,768 playbooks at once, in about a second.
