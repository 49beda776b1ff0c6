# onu
A Stet package that attaches a *playbook* of provisioning steps to an ONU's serial. It watches the line terminal's events, and runs the steps in order once that unit is operational, which may be days later. If the unit deregisters first, the running step is interrupted, the rest are canceled, and a report says where the playbook stopped.

## Using it
Add it to your project, and write `may use tasks` below its entry in your package.stet:

    stet add PATH/TO/THIS/FOLDER isp/onu

Provide the port `onu.Terminal`, which passes on your terminal's registration events, and call `watch`:

```stet
import isp/onu { Playbook, Serial }

port Network { assign_vlan(serial: Serial, vlan: Int) within 30s -> assigned | refused }

data VlanNotAssigned {}

fn activate(orders: [(Text, Int)]) {
  onu.watch(desk => for (serial_text, vlan) in orders {
    var playbook = Playbook.new()
    playbook.add("vlan", serial => {
      if Network.assign_vlan(serial, vlan) is not :assigned { fail VlanNotAssigned {} }
    })
    playbook.add("billing", serial => Console.print("bill {serial}"))
    desk.attach(Serial.parse(serial_text), playbook, report => Console.print("{report}")) catch e {
      Log.line("refused an order: {e}")
    }
  })
}
```

A service calls `watch` once, and takes orders in a loop inside it. Catch each order's failure there, or one mistyped serial ends the watch and cancels every other playbook. demo/main.stet is a whole program with a scripted terminal, which `stet run demo/main.stet` builds and runs.

| Call | What it does |
|-|-|
| `Serial.parse(text)` | Reads four letters and eight hexadecimal digits, in either case, or fails. |
| `playbook.add(name, action)` | Adds a step, which may use your ports, wait and fail. |
| `watch(desk => …)` | Watches the terminal until your code has returned and every playbook has reported. Canceling it stops them all. |
| `watch(max_open: 8192, desk => …)` | The same, with a limit of 1 or more on the playbooks that are open. Without one, there's no limit. |
| `desk.attach(serial, playbook, on_end)` | Returns at once, and later calls `on_end` with the report. It fails if the serial has a playbook that's unfinished, if two steps have the same name, or if one with that name has already started in this registration. Otherwise it fails as `too_many` if `max_open` playbooks are open. |
| `desk.report(serial)` | Says how far the serial's latest playbook has come. |
| `desk.withdraw(serial)` | Stops its playbook, and waits for its running step to return, so that another can be attached. It returns false if there was none to stop, but still waits for the step of one that has just ended. |

A report has each step's status, `stopped_at()` for the first that isn't done, and one of these outcomes:

| Outcome | Why the playbook ended |
|-|-|
| `completed` | Every step is done. |
| `failed(reason)` | A step failed. |
| `crashed` | A step panicked, or memory ran out. |
| `deregistered` | The unit deregistered, or was missing from states that your provider called `complete`. |
| `terminal_lost` | Your provider answered `lost`, or anything else but `events` or `complete`, after the first step had started, so a deregistration may have been missed. |
| `withdrawn` | You withdrew it, or a step stopped its run, as by `runs.current()`. |
| `watch_ended` | The watch was canceled, or your code in it failed. |

- A step is interrupted by canceling its waits, so one that's `interrupted` or has `failed` may still have taken effect.
- The package knows a unit's state only from the events that have reached it. Have your provider pass on all that it holds at each call, and every deregistration. When it's asked `from_scratch`, it has to begin with the state of each unit that's registered.
- A deregistration counts only if this watch has heard that the unit is registered or operational, so one that's repeated leaves a new order waiting.
- Have your provider answer `complete` once it has given the state of every registered unit, even if there were none. Each unit that was registered, and that it hasn't mentioned since the latest loss, then deregisters. If it never says so, a unit that left during a loss never counts as gone.
- No event is read while code holds the watch's core, so other units' steps may then start on old news. Put a step's long computing in `cores.compute`, and its blocking calls on another thread.
- After a restart, attach your open orders again. The package doesn't know which steps have run, so leave those out, or make them safe to repeat.
- Steps run as tasks on the watch's core, so a provider that they change has to be a `shared type`.

## Choosing a limit
Playbooks are kept in memory, and near the process's memory limit `attach` panics and reports are lost. Set `max_open` so that orders are refused before that. A playbook is open from when it's accepted until its serial can take another, so its own `on_end` may use its place.

Leave room for all of them to run at once, as after a power cut. Each then takes about 12 KB, plus what its steps hold. Allow 32 KB for one whose steps hold little, since the runtime starts to stop tasks before the limit is reached:

    max_open = (memory limit - what the rest of your program needs) / (32 KB + what a playbook's steps hold)

So 8,192 suits a limit of 300 MB. Count two things with the rest of your program, because `max_open` doesn't bound them: each `on_end` that's still waiting, which takes about as much as a playbook, and the record of each unit that's registered or has had a playbook, which takes about 1 KB.

## Testing your playbooks
`with onu` gives a test a fake terminal. Inside `watch`, drive it with `onu.plug_in`, `onu.unplug`, `onu.send` and `onu.drop_connection`. Each time that it's asked from scratch, it gives the states and then answers `complete`. To have a unit leave during a loss, pass its deregistration to `onu.Line.queue`, and then drop the connection. A second `watch` in the same test is told each unit's state, as after a restart. demo/main.tests has an example.

## What's proved
**Serials.** A serial is accepted exactly when it's four letters and eight hexadecimal digits, and two name the same unit exactly when they differ only in case.

**The record that's kept for each unit,** which decides when a step starts (core/unit.stet, core/progress.stet, proved.stet). It goes by the events that this watch has heard, so for the record a registration lasts until a deregistration is heard, or the unit is missing from complete states:
- It lets a step start exactly when the unit is operational, the playbook hasn't ended and no step is running, and only when all the earlier steps are done.
- It never lets two steps with the same name start in one registration, even in different playbooks, and however often the terminal is lost. After a deregistration it lets that step run again.
- A deregistration of a unit that was registered, even before a loss, marks the running step as interrupted and those after it as canceled. Any other changes nothing. Once a playbook has ended, no step of it starts and its record never changes.
- While a unit hasn't been heard to register, ever or since it last left, nothing that the terminal says makes a new order report `deregistered`.
- A step is marked as done exactly if it was still running and didn't fail. If it failed, the playbook ends with that reason. Only such a step shows as `failed`, and one that was running at any other ending shows as `interrupted`.
- A stop ends a playbook with the reason given, unless it had ended already.
- A report has each step's status, and `stopped_at()` is the first that isn't done. It's none exactly when the playbook has completed.

**All the units' records together** (core/units.stet):
- An event, or a call that names a serial, changes that unit's record and no other.
- A batch is taken whole and in order. A unit's last event gives its state, and a deregistration that counts, anywhere in the batch, stops its playbook.
- When events are lost, no unit stays operational, and every playbook that has begun is stopped. When the watch closes, every playbook is stopped, and no more are accepted.
- When the states are complete, each unit that was registered and hasn't been mentioned since the latest loss deregisters, and no other changes.
- A playbook is refused exactly for the reasons in the table above, or because the watch has ended. The reason that's given is true, it's `too_many` only if no other applies, and a refusal changes no record.
- The open playbooks never outnumber `max_open`, and a place is taken just while a serial is.
- A unit that has had a playbook is never forgotten, and it's signaled at each of its events, each loss, when it's found missing, and when its playbook is stopped or makes way for another.

**The calls that the tasks make** (core/playbook.stet, onu.stet):
- A playbook's task runs a step just when the record has started that step, and once for each start. When the step returns, and not before, the task tells the record whether it failed, unless it has been canceled. A task that finds itself canceled starts no step and marks none as done.
- A playbook's task never closes the watch, and ends its playbook before it frees the serial.
- Each batch from the terminal is passed to the records as it came, and so is each loss and each `complete`, before the terminal is asked again. A good answer is never taken for a loss, and no other for `complete`. The terminal is asked `from_scratch` exactly at the first call and after each loss.

These proofs say what a call does if it returns, and which calls come before which. They don't say that a task gets to run or how soon, or cover what your steps, `on_end` and provider do.

## What's only tested
- Timing: that nothing waits between the record's starting a step and its code, that waiting tasks wake, that an interrupted step's waits are canceled, and that a cancel of the watch stops every playbook at once.
- That an event which has arrived is heard before a step starts or is marked as done. test/real_socket.stet tries that over TCP.
- That a step that stops its own run gets `withdrawn` while the others go on, and that a cancel of the watch gets `watch_ended`.
- That each name goes with its own step's code, that a failure's text becomes the reason, that `Desk` passes its calls on, and that `watch` gives the records its `max_open`.
- That a caller who's stopped inside `attach` or `withdraw`, as at a request's limit, has made the call in full or not at all.
- That `withdraw` waits for the running step, so that two playbooks never overlap.
- That each playbook reports once and gives its place back, including after a cancel or a step's panic. A report is lost if the process ends, if your provider or the code that you gave `watch` panics, or if memory runs out as it's delivered, which may also leave its serial and its place taken.
- That the fake terminal keeps the port's promises.
- Size: test/many_units.stet runs 32,768 playbooks at once, in about a second. test/short_of_memory.stet takes that many orders in 300 MB, with a limit of 8,192.

tests/model.tests compares every answer, report and step of a whole watch with a plain model, over generated actions. tests/races.tests simulates operators and the terminal acting at once, with late answers and cancels.

## What's checked at run time
A playbook's task checks that its unit has a record with a playbook in it, and that the step it's told to run exists. Only a bug in this package could make either check panic.
