# Notes

## Open questions
None.

## Rules that must always hold
1. A serial is accepted only as four letters and then eight hexadecimal digits, and letter case never makes it another unit.
2. No step starts while its unit is out of operational state.
3. Steps run one at a time and in order, and none starts unless all those before it are done.
4. After a deregistration no further step of that playbook starts, and the step that was running is recorded as interrupted, never as done.
5. No step runs twice in one registration. With storage, that holds wherever the process is killed and whichever saves fail. Without it, a new watch doesn't know which steps ran before it. A unit's steps may run again only after it has deregistered, or was missing from states that the provider called complete. Neither a loss alone nor forgetting an order allows it.
6. No playbook is lost: each one that ends reports once, and says where it stopped. That stops at a restart, when nothing reports, and where memory runs out as a report is delivered.
7. A unit that the watch never knew as registered, from the terminal or from its storage, never has its order canceled as `deregistered`.
8. The open playbooks never outnumber the limit, and however a playbook ends, it gives its place back.
9. With storage, an order is accepted only once it's saved, and a step's code starts only once its start is saved.
10. With storage, no restart loses an accepted order that hasn't been forgotten, or shows a step as canceled when that playbook had begun its code. A watch whose storage is unreadable or damaged fails, and never starts empty.
11. Resuming skips exactly the steps that were done, or that the operator said took effect. It never makes a step that the order had begun show as canceled.
12. An order that wasn't accepted never runs or reports, even if its caller was stopped midway and another order for that serial follows at once. No refusal changes a report.
13. Once forgetting an order has been saved, no restart brings that order back.
14. Forgetting never stops an open playbook, loses its report, or changes another serial's order.
15. No call goes on waiting for a save that has been made.
16. An order that `withdraw` has stopped starts no further step, even if it was still being saved.

## Other rules
- A playbook that has stopped stays stopped, even if its unit registers again. The operator may attach it again, or resume it.
- A step is known by its name and serial. So a playbook is refused if a step that it would run has already started in the unit's present registration, even a step that failed. To repeat one on purpose, give it another name.
- A step's failure cancels the remaining steps.
- A panic in the terminal's or the storage's provider, or in the code that takes orders, counts as a restart: no further step starts, and nothing reports. A failure there, or a panic in a step or in `on_end`, loses no other report.
- A unit that drops out of operational state without deregistering is reported as `registered`. Its running step goes on, and the next one waits for it to be operational again.
- A deregistration counts only if this watch has heard that the unit is registered or operational, and it hasn't deregistered since. Any other changes nothing. A loss doesn't make the watch forget that a unit was registered. After a restart, it knows that only of units whose steps have started in their present registration.
- The watch gets a millisecond to hear from the terminal before each step starts, and another after it returns. So a step that returns just as its unit's deregistration arrives is recorded as interrupted.
- A playbook attached to a unit that's already operational starts at once. One with no steps completes at once.
- A serial takes another playbook only once the last one's step has returned, so that the two never overlap. `on_end` may attach it.
- A playbook is open from when it's accepted until its serial can take another. At the limit, `too_many` comes after every other reason to refuse but `not_saved`, and the refusal changes nothing. Without a limit, none is refused for that.
- `withdraw` waits for the running step and for the save only until its own caller is canceled or out of time. So a step that withdraws its own playbook doesn't wait for itself, except inside `as_cleanup` or `tasks.uncanceled`, where it waits out all the time that those allow.
- When events are lost, no unit counts as operational until the terminal says so again, and it's asked again after a second. A playbook that hasn't begun goes on waiting. A resumed one hasn't begun until one of its own steps starts.
- When the provider answers `complete`, each unit that was last known as registered or operational, and hasn't been mentioned since the latest loss, deregisters. That also cancels an order that was attached during the gap. If the provider never says so, no unit is taken to have left.
- A unit that leaves and comes back within one gap is still in the same registration, for all that the watch knows.
- A step that stops its own run, by `runs.current()`, ends just its own playbook, as `withdrawn`, with that step interrupted. `runs.stop_all()` does that to every open playbook. Either way, the watch goes on.
- A cancel of the watch stops every playbook at once, even if the provider or the code that takes orders is still cleaning up. It takes time in proportion to the orders. A run that the operator's code started is stopped once every playbook has reported, or after 5 s.
- Steps have no time limit and aren't retried.
- Unless it's forgotten, each serial's latest report is kept for as long as the watch lasts, and with storage for good.
- `withdraw` leaves an order that has ended on the list. `forget` drops the latest order, whatever its outcome, unless it's still open, another for that serial is being saved, or the watch has ended.
- Forgetting keeps what the watch knows of the unit: its state, and the steps that have started in this registration.
- `forget` waits until the storage holds no order for that serial, or a new one has been accepted, even if an earlier call did the forgetting.
- While an order is being saved, it holds its serial and a place under the limit, so another may be refused as `already_attached` or `too_many`. It has no report yet, and a deregistration doesn't stop it.
- Of several calls that withdraw one order, only one returns true, and all of them wait. One that's cut short while the order is being saved returns true unless that has no step to run, even if the order is then refused.
- Any resume of an order is withdrawn if it comes before an earlier `withdraw` has returned, even a second try after a refusal. One that comes after it has returned or run out of time is left alone.
- An order whose caller is canceled or out of time while it waits for the save is refused as `not_saved`. One whose caller is stopped then is dropped. Either frees its serial at once.
- While saving fails, an order waits for the next try, and is refused if that fails.
- A step is `pending` while its start is being saved. If it then may not start, that's saved too, so a later restart shows it as canceled, unless the order had begun it before it was resumed.
- `withdraw` waits for a save just while the latest order's withdrawal is unsaved, even if an earlier call withdrew it. That ends once the storage holds the order as `withdrawn` or holds none, or a new one has been accepted.
- An order that's taken just after a restart ends as `deregistered` if its unit had steps started and left while no watch ran.
- If the code that takes orders fails while saves fail, the watch keeps trying. Only a cancel limits that.
- A watch that's canceled while it reads its storage returns without taking orders.
- A longer reason than 1,024 bytes that an earlier version saved is loaded whole, and cut when its record is next saved.
