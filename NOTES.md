# Notes

## Open questions
None.

## Rules that must always hold
1. A serial is accepted only as four letters and then eight hexadecimal digits, and letter case never makes it another unit.
2. No step starts while its unit is out of operational state.
3. Steps run one at a time and in order, and none starts unless all those before it are done.
4. After a deregistration no further step of that playbook starts, and the step that was running is recorded as interrupted, never as done.
5. No step runs twice in one registration. With storage, that holds wherever the process is killed and whichever saves fail. Without it, a new watch doesn't know which steps ran before it. A unit's steps may run again only after it has deregistered, or was missing from states that the provider called complete. Neither a loss alone nor forgetting an order allows it.
6. No playbook is lost: each one that ends reports once, and says where it stopped. That stops at a restart, when nothing reports, and where memory runs out as a report is delivered.
7. A unit that the watch never knew as registered, from the terminal or from its storage, never has its order canceled as `deregistered`.
8. The open playbooks never outnumber the limit, and however a playbook ends, it gives its place back.
9. With storage, an order is accepted only once it's saved, and a step's code starts only once its start is saved.
10. With storage, no restart loses an accepted order that hasn't been forgotten, or shows a step as canceled when that playbook had begun its code. A watch whose storage is unreadable or damaged fails, and never starts empty.
11. Resuming skips exactly the steps that were done, or that the operator said took effect. It never makes a step that the order had begun show as canceled.
12. An order that wasn't accepted never runs or reports, even if its caller was stopped midway and another order for that serial follows at once. No refusal changes a report.
13. Once forgetting an order has been saved, no restart brings that order back.
14. Forgetting never stops an open playbook, loses its report, or changes another serial's order.
15. No call goes on waiting for a save that has been made.
16. An order that `withdraw` has stopped starts no further step, even if it was still being saved.

## Other rules
These are the ones that neither SPEC.md nor README.md gives.

**Steps**
- A playbook starts at once if its unit is already operational, and completes at once if it has no step to run. Once it has stopped, it stays stopped even if the unit registers again.
- A unit that drops out of operational state without deregistering is reported as `registered`. Its running step goes on, and the next one waits for it to be operational again.
- The watch gets a millisecond to hear from the terminal before each step starts, and another after it returns. So a step that returns just as its unit's deregistration arrives is recorded as interrupted.
- A step that a resumed playbook is to run again is `pending` while it waits, and `interrupted` if the playbook ends first, so that `took_effect` can still skip it. A new `attach` carries nothing over.
- A step that stops its own run is recorded as interrupted, and `runs.stop_all()` withdraws every open playbook. Either way, the watch goes on.

**The terminal**
- Any answer but `events` or `complete` is a loss. After one, the terminal is asked again in a second, and no unit counts as operational until it says so. A playbook goes on waiting unless one of its own steps has started.
- A deregistration counts only if the watch knows that the unit is registered, so one that's repeated leaves a new order waiting. A loss doesn't make it forget that. After a restart, it knows that only of units whose steps have started in their present registration.

**Orders that are being saved**
- Such an order holds its serial and a place under the limit, but has no report yet, and a deregistration doesn't stop it. While saving fails, it waits for the next try, and is refused if that fails.
- If its caller is canceled, out of time or stopped, its serial is freed at once.
- `too_many` comes after every other reason to refuse but `not_saved`.

**Withdrawing and forgetting**
- `withdraw` waits until each order that began before it is neither being saved nor open, and has no unsaved withdrawal, even one that an earlier call made. A withdrawal is saved once the storage holds the order as `withdrawn` or holds none, or a new order has been accepted. The wait also ends when the caller is canceled or out of time. So a step that withdraws its own playbook doesn't wait for itself, except inside `as_cleanup` or `tasks.uncanceled`, where it waits out all the time that those allow.
- An order that's withdrawn while it's being saved is accepted once it's saved, and reports `withdrawn`. If it's refused, or has no step to run, it ends as it would have, and a `withdraw` that waited for it returns false.
- Of several calls that withdraw one order, only one returns true, and all of them wait. One that's cut short while the order is being saved returns true unless that has no step to run, even if the order is then refused.
- Any resume of an order is withdrawn if it comes before an earlier `withdraw` has returned, even a second try after a refusal. One that comes after it has returned or run out of time is left alone, and so is any `attach` that begins after it was called.
- `forget` drops the order at once, and calls no `on_end`. It then waits until the storage holds no order for that serial, or a new one has been accepted, even if an earlier call did the forgetting.

**Saving**
- Changes are saved right after they happen, and those that are ready together share a save. Events are still heard while saves fail.
- A step is `pending` while its start is being saved. If it then may not start, that's saved too, so a later restart shows it as canceled, unless the order had begun it before it was resumed.
- Unless it's forgotten, each serial's latest report is kept for as long as the watch lasts, and with storage for good. A `restarted` order holds no place, and runs no step unless it's resumed.
- A saved reason is never cut inside a character, and `on_end` and that watch's reports have the whole text. A longer one that an earlier version saved is loaded whole, and cut when its record is next saved.

**The end of a watch**
- A cancel stops every playbook at once, even if the provider or the code that takes orders is still cleaning up, and takes time in proportion to the orders. A run that the operator's code started is stopped once every playbook has reported, or after 5 s. A watch that's still reading its storage returns without taking orders.
- A watch returns only once everything is saved, even if the code that takes orders has failed. Only a cancel limits that.
- A panic in the terminal's or the storage's provider, or in the code that takes orders, counts as a restart: no further step starts, and nothing reports. A failure there, or a panic in a step or in `on_end`, loses no other report.
