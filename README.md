# onu
A Stet package that attaches a *playbook* of provisioning steps to an ONU's serial. It watches the line terminal's events, and runs the steps in order once that unit is operational, which may be days later. If the unit deregisters first, the running step is interrupted, the rest are canceled, and a report says where the playbook stopped.

## Using it
Add it to your project, and write `may use tasks` below its entry in your package.stet:

    stet add PATH/TO/THIS/FOLDER isp/onu

Provide the port `onu.Terminal`, which passes on your terminal's registration events, and call `watch`:

```stet
import isp/onu { Playbook, Serial }

port Network { assign_vlan(serial: Serial, vlan: Int) within 30s -> assigned | refused }

data VlanNotAssigned {}

fn activate(orders: [(Text, Int)]) {
  onu.watch(desk => for (serial_text, vlan) in orders {
    var playbook = Playbook.new()
    playbook.add("vlan", serial => {
      if Network.assign_vlan(serial, vlan) is not :assigned { fail VlanNotAssigned {} }
    })
    playbook.add("billing", serial => Console.print("bill {serial}"))
    desk.attach(Serial.parse(serial_text), playbook, report => Console.print("{report}")) catch e {
      Log.line("refused an order: {e}")
    }
  })
}
```

A service calls `watch` once, and takes orders in a loop inside it. Catch each order's failure there, or one mistyped serial ends the watch and cancels every other playbook. demo/main.stet is a whole program with a scripted terminal, which `stet run demo/main.stet` builds and runs.

| Call | What it does |
|-|-|
| `Serial.parse(text)` | Reads four letters and eight hexadecimal digits, in either case, or fails. |
| `playbook.add(name, action)` | Adds a step, which may use your ports, wait and fail. |
| `watch(desk => …)` | Watches the terminal until your code has returned and every playbook has reported. Canceling it stops them all. |
| `watch(max_open: 8192, desk => …)` | The same, with a limit of 1 or more on the playbooks that are open. Without one, there's no limit. |
| `watch_with_storage(desk => …)` | The same, but orders are saved, and outlast a restart. It takes `max_open` too. |
| `desk.attach(serial, playbook, on_end)` | Returns at once, or with storage once the order is saved, and later calls `on_end` with the report. It fails if the serial has a playbook that's open or being saved, if two steps have the same name, or if one with that name has already started in this registration. Otherwise it fails as `too_many` if `max_open` playbooks are open or being saved, or else as `not_saved` if its save fails or the caller is canceled first. |
| `desk.resume(serial, playbook, on_end)` | Like `attach`, but carries the serial's listed order on, without the steps that are done. It also fails as `nothing_to_resume` if the serial isn't listed, or as `different_steps` unless the names and their order match the report's. |
| `desk.resume(…, took_effect: true)` | Also counts the step that was interrupted or failed as done. Otherwise that step runs again if its unit has deregistered since, and the call fails as `already_ran` if not. |
| `desk.list()` | Gives the latest report of each serial whose playbook is unfinished, or ended as anything but `completed` or `withdrawn`, in order of serial. |
| `desk.report(serial)` | Says how far the serial's latest playbook has come. |
| `desk.withdraw(serial)` | Stops its playbook, and waits for its running step to return, so that another can be attached. It returns false if there was none to stop, but still waits for the step of one that has just ended. With storage, it then waits until the withdrawal is saved. It also stops an order that's being saved, or that's resumed while it waits. |
| `desk.forget(serial)` | Drops its latest order, whatever the outcome, so that it has no report, isn't listed and can't be resumed. It returns false, and changes nothing, if the serial has no order, its playbook is still open, another order for it is being saved, or the watch has ended. With storage, the order is dropped at once, and the call waits until that's saved. |

A report has each step's status, `stopped_at()` for the first that isn't done, and one of these outcomes:

| Outcome | Why the playbook ended |
|-|-|
| `completed` | Every step is done. |
| `failed(reason)` | A step failed. |
| `crashed` | A step panicked, or memory ran out. |
| `deregistered` | The unit deregistered, or was missing from states that your provider called `complete`. |
| `terminal_lost` | Your provider answered `lost`, or anything else but `events` or `complete`, after the first step had started, so a deregistration may have been missed. |
| `withdrawn` | You withdrew it, or a step stopped its run, as by `runs.current()`. |
| `watch_ended` | The watch was canceled, or your code in it failed. |
| `restarted` | It was unfinished when an earlier watch last saved it. It has no `on_end` to call, and holds no place. |

- A step is interrupted by canceling its waits, so one that's `interrupted` or has `failed` may still have taken effect.
- If you resume an order to run such a step again, it's `pending` while the playbook waits. If that ends before the step starts again, the step shows as `interrupted`, and `took_effect` skips it. This lasts through any number of resumes and restarts. A new `attach` carries nothing over.
- The package knows a unit's state only from the events that have reached it. Have your provider pass on all that it holds at each call, and every deregistration. When it's asked `from_scratch`, it has to begin with the state of each unit that's registered.
- A deregistration counts only if this watch has heard that the unit is registered or operational, or its storage says that steps have started in this registration. So one that's repeated leaves a new order waiting.
- Have your provider answer `complete` once it has given the state of every registered unit, even if there were none. Each unit that was registered, and that it hasn't mentioned since the latest loss, then deregisters. If it never says so, a unit that left during a loss never counts as gone.
- No event is read while code holds the watch's core, so other units' steps may then start on old news. Put a step's long computing in `cores.compute`, and its blocking calls on another thread.
- Without storage, attach your open orders again after a restart. The package doesn't know which steps have run, so leave those out, or make them safe to repeat.
- Steps run as tasks on the watch's core, so a provider that they change has to be a `shared type`.

## Withdrawing an order
- An order that's being saved when you call `withdraw` is accepted once it's saved, runs no step, and reports `withdrawn`. `withdraw` waits until that's saved too, and returns true. If the order is refused, or has no step to run, it ends as it would have, and a `withdraw` that waited for it returns false.
- If the order is resumed while `withdraw` waits for its step, as by its own `on_end`, the resumed playbook is withdrawn too, and `withdraw` returns true.
- An `attach` that begins after `withdraw` was called is a new order, and is left alone.
- A cancel of the caller cuts only the wait short. What it has stopped stays stopped.

## Forgetting an order
Use `forget` for an order that has stopped and will never be resumed: the serial was mistyped, the customer canceled, or the job was finished by hand. Otherwise it stays on the list for good, and code that resumes the list after a restart brings it back. `withdraw` is for a playbook that's still going, and leaves one that has ended on the list. If you don't know which you have, call `withdraw` and then `forget`.

- No `on_end` is called for it, and a playbook's own `on_end` may forget it.
- The steps that have started still can't run again until the unit deregisters. So the watch keeps the unit's record, and the storage keeps a small one with no order in it.
- A cancel of the caller cuts only the wait short, and a kill before the save can then bring the order back. To be sure of the save, call `forget` again in the same watch: it waits, and returns false.
- What was saved before this package had `forget` still loads. But those earlier versions fail as `damaged` on a forgotten order's record, until it has been saved that its unit left or took a new order.

## Saving orders
Provide the port `onu.Storage`, and call `watch_with_storage` in place of `watch`. The storage keeps one record for each serial, as a key and some bytes, and is for one watch at a time. demo/on_disk.stet is a whole program that keeps them in a file. Run it with `stet run demo/on_disk.stet -- FOLDER`, kill it partway, and run it again.

| Operation | What your provider does |
|-|-|
| `load()` | Answers `loaded` with every record, or `failed`. The package can't tell that a record is missing, so never leave one out. |
| `save(records)` | Replaces or adds each record, and answers `saved` only once all of them would survive a power cut. After a failure or a kill, each has to be the old record or the new one. A write that you've given up on must never land after a later one. |

The package sets no time limit on either, so give your own calls one. It makes one call at a time, from a task of its own, so a provider keeps any state in a shared port.

- The watch reads the storage before it takes orders, and fails with `unreadable` or `damaged` if it can't. Each record has a checksum.
- A step's code starts only once its start is saved. Other changes are saved right after they happen, and those that are ready together share a save. Reports don't wait for that, so a kill can leave an order as `restarted` that `on_end` had heard the end of.
- While saving fails, the watch tries again each second. It still hears events, and running steps go on, but no step starts and orders are refused.
- A record that the storage never takes holds up every save, and so every unit. A record has its order's step names, those of the steps that have started in this registration, and any reason for a failure. Only the first 1,024 bytes of a reason are saved, less any character that this would split. `on_end` and that watch's reports have the whole text.
- The watch returns once everything is saved. If it's canceled, it tries for 5 s at most.
- Playbooks' code isn't saved. After a restart, go through `desk.list()`, build each playbook again and `resume` it, or `forget` the order. Find out from your own systems whether an interrupted step took effect.
- A new watch knows which steps have started in each unit's registration, as after a loss of the terminal. So a unit that left meanwhile counts as gone only once the terminal says so, or your provider answers `complete`. Until then its steps are refused as `already_ran`, and an order that it's given ends as `deregistered` at that point.

**A save that seems to fail may have been written.** The watch then saves those records again, as they should be. If the process ends before that's written, the next watch finds what the failed save held:
- An order that was refused as `not_saved`, or whose caller was stopped, may be there, in place of that serial's earlier report. It's `restarted`, or `completed` if it had no step to run. None of its steps has run, and none does unless you resume it. A kill during `attach` or `resume` can leave the same.
- A step whose code never began may show as `interrupted`, and count as having run in this registration. A kill just after a save can leave that too. So `interrupted` means that a step may have had none, some or all of its effect.

## Choosing a limit
Playbooks are kept in memory, and near the process's memory limit `attach` panics and reports are lost. Set `max_open` so that orders are refused before that. A playbook is open from when it's accepted until its serial can take another, so its own `on_end` may use its place.

Leave room for all of them to run at once, as after a power cut. Each then takes about 12 KB, plus what its steps hold. Allow 32 KB for one whose steps hold little, since the runtime starts to stop tasks before the limit is reached:

    max_open = (memory limit - what the rest of your program needs) / (32 KB + what a playbook's steps hold)

So 8,192 suits a limit of 300 MB. Count two things with the rest of your program, because `max_open` doesn't bound them: each `on_end` that's still waiting, which takes about as much as a playbook, and the record of each unit that's registered or has had a playbook, which takes about 1 KB. Storage adds about 4 KB for each serial that has been offered an order, at the peak of a save.

## Testing your playbooks
`with onu` gives a test a fake terminal. Inside `watch`, drive it with `onu.plug_in`, `onu.unplug`, `onu.send` and `onu.drop_connection`. Each time that it's asked from scratch, it gives the states and then answers `complete`. To have a unit leave during a loss, pass its deregistration to `onu.Line.queue`, and then drop the connection. A second `watch` in the same test is told each unit's state, as after a restart. demo/main.tests has an example.

`with onu` also gives it fake storage, which lasts from one watch to the next. `onu.Shelf.set_delay(2s)` makes each save slow, and `onu.Shelf.set_health` takes `:failing`, `:seeming_to_fail` (saves fail, but are written), `:unreadable` or `:working`. To stand in for a kill, keep `onu.Shelf.records()` at that moment, end the watch, and then `clear` the shelf and `put` them back. Inside `simulate`, any of its calls may fail.

## What's proved
**Serials.** A serial is accepted exactly when it's four letters and eight hexadecimal digits, and two name the same unit exactly when they differ only in case.

**The record that's kept for each unit,** which decides when a step starts (core/unit.stet, core/progress.stet, proved.stet). It knows only what this watch has heard. So here a registration lasts until the watch hears of a deregistration, or your provider answers `complete` without having mentioned the unit:
- It lets a step start exactly when the unit is operational, the playbook hasn't ended and no step is running, and only when all the earlier steps are done. With storage, the start also has to be saved.
- It never lets two steps with the same name start in one registration, even in different playbooks or after one is forgotten, and however often the terminal is lost. After a deregistration it lets that step run again.
- A deregistration of a unit that was registered, even before a loss, marks the running step as interrupted, or the one that a resumed playbook was waiting to run again, and those after it as canceled. Any other changes nothing. Once a playbook has ended, no step of it starts, and its record never changes until it's replaced or forgotten.
- While a unit isn't known to have registered, ever or since it last left, nothing that the terminal says makes a new order report `deregistered`.
- A step is marked as done exactly if it was still running and didn't fail. If it failed, the playbook ends with that reason. Only such a step shows as `failed`, and one that was running at any other ending shows as `interrupted`.
- A resumed playbook begins with exactly those steps done that were done before, or that you said took effect. A loss stops it only once one of its own steps has started.
- However often an order is stopped, resumed and restored from its saved form, a step that it had begun never shows as canceled. A new order has begun none.
- A playbook's outcome is the first thing that ended it.
- A report has each step's status, and `stopped_at()` is the first that isn't done. It's none exactly when the playbook has completed.

**All the units' records together** (core/tracker.stet):
- An event, or a call that names a serial, changes that unit's record and no other.
- A batch is taken whole and in order. A unit's last event gives its state, and a deregistration that counts, anywhere in the batch, stops its playbook.
- When events are lost, no unit stays operational, and every playbook that has begun is stopped. When the watch closes, every playbook is stopped, and no more are accepted.
- When the states are complete, each unit that was registered and hasn't been mentioned since the latest loss deregisters, and no other changes.
- A playbook is refused exactly for the reasons under `attach` and `resume` above, or because the watch has ended. The reason that's given is true, `too_many` and then `not_saved` come after every other, and a refusal changes no unit's record. Here `not_saved` means just that the watch doesn't take the order as saved.
- Once `withdraw` has been called, an order that was being saved can only be refused, or accepted as a playbook that has already ended. So it starts no step.
- The open playbooks and the orders that are being saved never outnumber `max_open`, and nothing else counts toward it.
- The list has the latest report of just those serials that the table above says, in order of serial.
- `forget` drops an order exactly when the table above says, so never one that's open. It changes nothing else of that unit, and no other serial's order, and if it returns false it changes nothing. No other call leaves a serial that had an order with none.
- A unit that has been given a playbook in this watch keeps its record. The tasks that wait on its order are signaled at each of its events, at each loss, when it's found missing, and when its playbook is stopped or makes way for another.

**Saving** (core/tracker.stet, core/ledger.stet, proved.stet, onu.stet):
- An order is accepted, and a step is started, only once the watch takes that as saved.
- No reason that goes into a save is longer than 1,024 bytes.
- The watch takes nothing as saved except on a load, or on a save that answered `saved`. A load is taken whole or not at all.
- What `withdraw` or `forget` has done counts as unsaved until a save that worked has written it, or a later order is accepted. Once the ledger is told of that save it's done with, whatever has happened to the unit since. That the call then returns is only tested.
- Each event, loss, stop, accepted order, forgetting or finished step that changes a saved unit marks it for the next save, and so does a save that fails.

Three more rules are proved for one unit, using its real record, but with stand-ins for the rest of the watch and for storage that keeps the port's promises:
- No step starts twice in one registration, over any series of events and restarts, whichever saves fail and whether or not they're written.
- If the watch that accepted an order is killed at any point, the next one finds that order, with each step that has started shown as started. That holds until the order is forgotten, or another is offered for the unit.
- Once the watch takes a forgetting as saved, no restart finds an order for the unit, until another is offered. That the forgotten order doesn't come back after that is only tested.

**It's only tested that the real watch saves what it should:** that each new order and each marked unit gets into a save, that the watch takes just what it wrote as saved, and that the records read back. So for a whole watch, the rules about kills and restarts rest on tests too.

**The calls that the tasks make** (core/playbook.stet, onu.stet):
- An order's task runs no step unless that very order was accepted.
- A playbook's task runs a step just when the record has started that step, and once for each start. When the step returns, and not before, the task tells the record whether it failed, unless it has been canceled. A task that finds itself canceled starts no step and marks none as done.
- A playbook's task never closes the watch, and ends its playbook before it frees the serial.
- Each batch from the terminal is passed to the records as it came, and so is each loss and each `complete`, before the terminal is asked again. A good answer is never taken for a loss, and no other for `complete`. The terminal is asked `from_scratch` exactly at the first call and after each loss.

These proofs say what a call does if it returns, and which calls come before which. They don't say that a task gets to run or how soon, or cover what your steps, `on_end` and provider do.

## What's only tested
- Timing: that nothing waits between the record's starting a step and its code, that waiting tasks wake, that an interrupted step's waits are canceled, and that a cancel of the watch stops every playbook at once.
- That an event which has arrived is heard before a step starts or is marked as done. test/real_socket.stet tries that over TCP.
- That a step that stops its own run gets `withdrawn` while the others go on, and that a cancel of the watch gets `watch_ended`.
- That each name goes with its own step's code, that a failure's text becomes the reason, that `Desk` passes its calls on, and that a watch gives the records its `max_open` and what it has loaded.
- That a caller who's stopped inside `attach`, `withdraw` or `forget`, as at a request's limit, has made the call in full or not at all, and that an order that wasn't accepted never reports. `resume` shares `attach`'s code.
- That changes are saved promptly and together, that a failed save is tried each second, that `withdraw`, `forget` and the watch wait for their saves and no longer, and that a cancel limits that to 5 s.
- That a damaged record fails the watch, and that one which an earlier version saved still reads.
- That `withdraw` waits for the running step, so that two playbooks never overlap. That it stops an order that's resumed meanwhile, leaves a later `attach` alone, and says whether it stopped an order that was being saved or resumed. tests/withdraw_and_forget_races.tests tries those at drawn times.
- That each playbook reports once and gives its place back, including after a cancel or a step's panic. A report is lost if the process ends, if your provider or the code that you gave `watch` panics, or if memory runs out as it's delivered, which may also leave its serial and its place taken.
- That the fake terminal keeps the port's promises.
- Size: test/many_units.stet runs 32,768 playbooks at once, in about a second. test/short_of_memory.stet takes 131,072 orders in 300 MB, with a limit of 8,192. test/many_saved_units.stet completes 8,192 orders of 30 s within 35 s, with saves of 10 ms, and then forgets them all. test/cancel_times.sh cancels watches of 65,536 orders, which takes about a second, in proportion to the orders, and checks that the last save is made.

tests/model.tests compares every answer, report and step of a whole watch with a plain model, over generated actions and restarts. tests/races.tests simulates operators and the terminal acting at once, with late answers, failed saves and cancels. tests/kills.tests kills watches and fails their saves at any point, and test/killed_on_disk.py kills the real example.

## What's checked at run time
A playbook's task checks that its unit has a record with a playbook in it, and that the step it's told to run exists. The ledger checks that a save which ends had begun. Only a bug in this package could make one of those checks panic.
