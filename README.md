# onu
On a fiber network, a customer's optical unit (ONU) appears only when someone plugs it in, which may be days after the order. This Stet package lets you attach provisioning steps to the unit's serial when the order arrives. It watches your line terminal's events, and runs the steps in order once the unit is operational. If the unit deregisters first, the running step is interrupted, the rest are canceled, and a report says where they stopped.

## Activating a unit
Create a project, add this package, and let it use tasks:

```sh
stet new activate tool empty
cd activate
stet add PATH/TO/THIS/FOLDER isp/onu
echo '  may use tasks' >> package.stet
```

Put this in src/main.stet:

```stet
import isp/onu { Event, Playbook, Serial }
import tasks

// Stands in for your line terminal. One unit comes up after a second, and then all is quiet.
type OneUnit { serial: Serial }

OneUnit is onu.Terminal {
  fn next_events(self, from_scratch: Bool) -> onu.Terminal.next_events {
    if tasks.sleep(if from_scratch { 1s } else { forever }) is not :woke { return :canceled }
    Console.print("{@serial} is plugged in")
    :events([Event { serial: @serial, state: :operational }])
  }
}

fn main() {
  serial = Serial.parse("hwtc1a2b3c4d")
  with onu.Terminal = OneUnit { serial } {
    onu.watch(desk => {
      var playbook = Playbook.new()
      playbook.add("vlan", unit => Console.print("assign VLAN 100 to {unit}"))
      playbook.add("billing", unit => Console.print("start billing for {unit}"))
      desk.attach(serial, playbook, report => Console.print("{report}")) catch refusal {
        Log.line("refused the order: {refusal}")
      }
    })
  }
}
```

Then `stet run` prints:

```text
HWTC1A2B3C4D is plugged in
assign VLAN 100 to HWTC1A2B3C4D
start billing for HWTC1A2B3C4D
HWTC1A2B3C4D completed: vlan done, billing done
```

`watch` returns once your code has returned and every playbook has reported, and canceling it stops them all. A service calls it once, and takes orders in a loop inside it. Catch each order's failure there, or one mistyped serial ends the watch. A real step may use your ports, wait and fail, as in demo/main.stet. Steps run as tasks, so a provider that they change has to be a `shared type`.

Your terminal's provider has to pass on all the events that it holds at each call. When it's asked `from_scratch`, it gives the state of each registered unit, and then answers `complete`. The comments in onu.stet say all that each port and call promises.

## Orders and playbooks
An **order** is the job that you want done for one serial. A **playbook** is one attempt at it: a list of named steps, which ends once and reports once. `attach` begins a new order with its first playbook. If that stops partway, the order remains, and `resume` carries it on with another playbook. A playbook is **open** from when it's accepted until it has ended and its last step has returned, and a serial has only one open at a time.

- `desk.attach(serial, playbook, on_end)` takes an order, and later calls `on_end` with its report. By then the serial and its place are free, so `on_end` may attach another.
- `desk.resume(serial, playbook, on_end)` needs the same steps as before, and skips those that are done. With `took_effect: true`, it also skips the one that was interrupted or failed.
- `desk.report(serial)` says how far the latest playbook has come, and the report's `stopped_at()` is the first step that isn't done.
- `desk.list()` gives the reports of the orders that haven't completed or been withdrawn, in order of serial.
- `desk.withdraw(serial)` stops a playbook that's still going, even one that's being saved, and waits for its step to return and for the withdrawal to be saved. It returns whether it stopped one.
- `desk.forget(serial)` drops an order that has ended, which could otherwise stay on the list for good, and waits for that to be saved. It returns false if there's no order, its playbook is open, another is being saved, or the watch has ended. To get rid of an order in any state, call `withdraw` and then `forget`.

A step is known by its name and serial, and starts at most once until its unit deregisters, even if it failed or its order was forgotten. To repeat one on purpose, give it another name. `attach` and `resume` fail with one of these reasons:

| Refusal | When it's given |
|-|-|
| `watch_ended` | The watch has ended. |
| `already_attached` | The serial has a playbook that's open or being saved. |
| `nothing_to_resume` | You resumed a serial that isn't on the list. |
| `different_steps` | You resumed it with other names, or in another order. |
| `repeated_step` | Two steps have the same name. |
| `already_ran` | A step that would run has already started in this registration. |
| `too_many` | As many playbooks as `max_open` allows are open or being saved. |
| `not_saved` | The order's save failed, or its caller was canceled first. |

A report has each step's status, and one of these outcomes:

| Outcome | Why the playbook ended |
|-|-|
| `completed` | Every step is done. |
| `failed(reason)` | A step failed, which cancels the rest. |
| `crashed` | A step panicked, or memory ran out. |
| `deregistered` | A unit that the watch knew as registered left, or was missing from `complete` states. |
| `terminal_lost` | Events may have been missed after its first step had started. |
| `withdrawn` | You withdrew it, or a step stopped its own run. |
| `watch_ended` | The watch was canceled, or your code in it failed. |
| `restarted` | It was unfinished when an earlier watch last saved it. It has no `on_end` to call. |

## Running a service
**To outlast a restart,** provide the port `onu.Storage`, which keeps one record for each serial, and call `watch_with_storage`. An order is then accepted only once it's saved, and a step starts only once its start is saved. While saves fail, the watch tries again each second, and running steps go on. It fails at the start if the storage is `unreadable` or `damaged`. Playbooks' code isn't saved, so after a restart, go through `desk.list()` and `resume` or `forget` each order. demo/on_disk.stet does that with a file.

**To stay within memory,** pass either kind of watch a limit on the open playbooks, as in `watch(max_open: 8192, desk => …)`, which suits 300 MB. Allow 32 KB for each, plus what its steps hold. The limit doesn't bound each `on_end` that's still waiting, which takes about as much, or the 1 KB for each unit that's registered or has had a playbook. Storage adds about 4 KB for each serial that has been offered an order.

**To test your playbooks,** say `with onu` after a test's title, as demo/main.tests does. That gives it a fake terminal, which `onu.plug_in`, `onu.unplug`, `onu.send` and `onu.drop_connection` drive, and fake storage, which `onu.Shelf` can make slow or failing. onu.fakes describes both.

## Known limits
**Steps**
- A step is interrupted by canceling its waits, so one that's `interrupted` or has `failed` may have had none, some or all of its effect. Find out which from your own systems.
- Steps have no time limit and aren't retried.
- No event is read while code holds the watch's core, so other units' steps may then start on old news. Put long computing in `cores.compute`, and blocking calls on another thread.

**What the watch can't see**
- A step stays refused as `already_ran` if its unit left and came back while no watch ran, or while the terminal was lost.
- A unit that left during a loss or a restart counts as gone only once the terminal says so, or your provider answers `complete`. Until then its steps are refused as `already_ran`, and an order that it's given ends as `deregistered` at that point.
- Without storage, a new watch doesn't know which steps have run. Attach your orders again without those, or make them safe to repeat.

**Storage**
- A canceled watch returns normally even if its last save wasn't made, so a withdrawn order can come back as `restarted`. That save shares its 5 s with the reports. It was seen to be made with 262,144 orders and lost with 393,216, and in a development build, made with 32,768 and lost with 65,536.
- Reports don't wait for saves, so a kill can leave an order as `restarted` after `on_end` has heard its end.
- A save that seems to fail may have been written, and a kill before the next one leaves it there. An order that was never accepted may then replace the serial's earlier report, as `restarted`, or as `completed` if it had no step to run. A step that never began may show as `interrupted`, and count as having run. A kill just after a save can do the same.
- If the caller of `forget` is canceled, a kill before the save can bring the order back. Calling it again waits for that save, but a second `forget` drops a newer order for that serial, if one has stopped in between.
- Resuming the list one order at a time takes a save for each, while resumes from many tasks share their saves.
- A record that the storage never takes holds up every unit. A record has steps' names and the first 1,024 bytes of a failure's reason, which is all of it that's saved.
- The package can't tell that a record is missing, and sets no time limit on the storage's calls.
- Versions from before `forget` fail as `damaged` on a forgotten order's record, until it has been saved that its unit left or took a new order.

**Memory and reports**
- Near the memory limit, `attach` panics and reports are lost. Past it, orders can stay unfinished, keeping their serials and places, and `withdraw` on one waits out its deadline.
- Nothing reports if the process ends, or if a provider or the code that you gave `watch` panics.
- Another project can print a report, but not an outcome alone, or the step from `stopped_at()`.

## What's proved
The proofs are about the watch's records, which know only what the terminal has told it, and about the order of its calls. They don't say that a task gets to run or how soon, or cover your steps, `on_end` and providers.

- A serial is accepted exactly when it's four letters and eight hexadecimal digits, and two name the same unit exactly when they differ only in case.
- The next step may start exactly when its unit is operational, its playbook hasn't ended, no step is running, and any storage is known to hold its start. All the earlier steps are then done. Its code runs once for each start, and only if that very order was accepted.
- No step starts twice in one registration, even in different playbooks, after a loss, or after its order is forgotten. It can run again after a deregistration.
- A deregistration of a registered unit interrupts the running step and cancels the rest, and never ends a new order for a unit that wasn't known to be registered. A step is done only if it was still running and didn't fail. A playbook keeps the first outcome that it gets.
- Resuming skips exactly the steps that were done, or that you said took effect, and never makes a step that had begun show as canceled.
- Each batch of events, loss and `complete` is passed to the records as it came, and an event changes only its own unit. A loss stops every playbook that has begun, and closing the watch stops them all.
- An order is refused exactly for the reasons above, where `not_saved` means just that the watch doesn't take it as saved. A refusal changes no report. Open playbooks and orders that are being saved never outnumber `max_open`.
- A report and the list agree with the records, and `forget` drops an order exactly when it's said to above, and changes no other. An order that's withdrawn while it's being saved starts no step.
- The watch takes nothing as saved unless it was loaded or the storage answered `saved`, and it accepts no order before then. Each event, order, ending or finished step that changes a saved unit marks it for the next save, as does a failed save. No reason over 1,024 bytes goes into one.

proved.stet proves three more rules for one unit's real record, with stand-ins for the storage and the rest of the watch. No step starts twice in one registration, whatever restarts and failed saves there are. A kill of the watch that accepted an order doesn't lose it or a step's start, unless it has been forgotten or another offered. Once a forgetting is saved, no restart finds an order until another is offered.

A few facts are checked at run time instead, such as that a step which is to run exists. Only a bug in this package could make those checks panic.

## What's only tested
- It's only tested that the real watch saves what it should, promptly and together, that its records read back, and that damage is noticed. So for a whole watch, the rules about kills and restarts rest on tests.
- Timing is only tested: that an event which has arrived is heard before a step starts or counts as done, that waiting tasks wake, that an interrupted step's waits are canceled, and that a cancel stops every playbook at once.
- So is how long `withdraw`, `forget` and the watch wait. That `withdraw` stops an order which is resumed meanwhile, leaves a later `attach` alone, and gives the right answer for either is only tested too.
- It's only tested that each playbook reports once and gives its place back, that an order which wasn't accepted never reports, and that a caller who's stopped midway has made its call in full or not at all.
- The same goes for telling a step that stops its run from a cancel of the watch, for passing your names, steps and limit on to the records, and for the fakes.
- The largest tests run 32,768 playbooks at once, complete 8,192 saved orders, offer 131,072 in 300 MB, and cancel 65,536.

AGENTS.md says where the code and the tests are, and NOTES.md has the finer rules.
