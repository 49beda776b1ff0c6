# Reviews

## 2027-01-07, after `forget` was added
One bug was found. It needs tens of thousands of open playbooks.

### Bug: canceling a large watch takes quadratic time, and its last save is then lost
**Input.** A built program calls `watch_with_storage` inside `tasks.cancel_when`, with storage in memory whose saves always work and take 100 ms. It attaches N orders of three steps, with an empty `on_end`, and no unit comes up. It withdraws one order 80 ms before the cancel, and another 50 ms before it. Once the watch has returned, a second watch reads the same storage.

**The right answer.** The watch returns within about a second, and the next one has two orders `withdrawn` and the rest `watch_ended`. README.md says that a cancel stops every playbook at once, that it cuts only a caller's wait short, and that the watch then has 5 s to save. This storage needs 0.2 s of those. It sets no limit on the number of playbooks but memory.

**What it did.**

| N | From the cancel to the return | What the next watch found |
|-|-|-|
| 8,192 | 0.4 s | the right answer |
| 16,384 | 0.8 s | the right answer |
| 32,768 | 3.4 s | the right answer |
| 50,000 | 4.9 s | the right answer |
| 65,536 | 10 s, in each of three runs | every order `restarted`, including the two that were withdrawn |
| 200,000 | 91 s | the same |

So both withdrawn orders are back on the list, and code that resumes the list would run them. `withdraw` had returned true and the watch returned normally. The only sign is the runtime's log line "cleanup failed: … it ran out of time". At 32,768, the size that README.md tests, two thirds of the 5 s are gone already.

A deadline does the same as a cancel, and so do playbooks that are in a step. `watch` without storage is slow too: 2.7 s for 32,768. But when the code that takes orders fails instead, 65,536 playbooks end and are saved in about 2 s.

### Gaps for the owner to decide
Each was seen, and each follows from a rule in README.md or NOTES.md.
1. **`withdraw` and then `forget` doesn't always get rid of an order,** though README.md advises that pair. Call them while the order is being saved, or while a deregistered playbook's step is returning and its `on_end` resumes it. Both return false, just as for a serial with no order, and the order goes on to complete. Should `withdraw` wait for an order that's being saved, and then stop it?
2. **Resuming forgets that a step was interrupted.** Unplug a unit during "billing", resume it, and kill the process before the unit is back. The next watch shows `billing canceled`, as if it had never started. `resume(…, took_effect: true)` then runs "billing" again. Should the report keep `interrupted` until that step starts again?
3. **A second `forget` can drop a different order.** README.md says to call it again to be sure of the save. If a new order for that serial has been attached and has stopped in between, the second call drops that one, and returns true.
4. **A canceled watch doesn't say that it left changes unsaved.** Withdraw an order while saves fail, and cancel the watch. `withdraw` returns true, the watch returns normally, and the next one lists the order as `restarted`. Should the watch fail then?
5. **A step can be locked out until the customer unplugs.** If a unit leaves and comes back while no watch runs, its interrupted step is refused as `already_ran`. So is a step whose code never began, if a kill followed the save of its start. `forget` doesn't lift that, so the operator has to rename the step or say that it took effect.
6. **A refused order can replace a stopped one's report.** After an order stopped partway, offer an empty playbook while saves seem to fail but are written. It's refused as `not_saved`, but a kill then leaves the serial `completed`, so the stopped order is no longer listed.
7. **A step can start after its unit's deregistration has reached the socket,** if another unit's step holds the core meanwhile. "billing" ran 100 ms after the deregistration was sent, and was recorded as interrupted. SPEC.md says that this never happens.

### What else was tried, and was right
- README.md's example in a new project, with repeated, padded, signed, empty and non-ASCII serials. Step names that are empty or have line breaks and accents, across a restart.
- `withdraw` and `forget` during a step that ignores its cancel for 40 s. A new order after `forget`, in the same registration and the next.
- 65,536 orders attached, withdrawn and forgotten at once, in 3 s. As many unplugged at once, with each `on_end` forgetting and attaching again, in 6 s. A million orders over 1,000 serials, in 14 MB. 100,000 saved serials with the terminal down, and a playbook of 1,000 steps.
- demo/on_disk.stet with its file cut at every length, each bit flipped, doubled and zeroed, all of which it refused. Also through a link, with no folder, and with two processes at once.
- The compiler refuses a desk that's used inside another watch or `runs.scope`.

### What's called proved
In a scratch copy, three slips in core/units.stet left the claims of their methods proved: `offer` not asking for a save, `begin_save` leaving marked units out, and `end_save` taking a unit's present state as saved in place of what was written. The proofs across restarts use a stand-in for that file. README.md now says that this part is only tested.

## 2027-01-07, a second look at the same code
One more bug was found. It's a narrow race, and loses no data. The package was tried as a dependency of another project.

### Bug: `withdraw` can go on waiting after its withdrawal is saved
**Input.** A built program calls `watch_with_storage`. Its storage always works: each save sleeps for 50 ms, calls `tasks.may_wait()` three times, as `queue.pop` would, computes for 20 ms and answers `saved`. One order is attached, and no unit comes up. One task withdraws it. 10 ms later, another attaches a new order for that serial inside `tasks.limit_waits(50ms, …)`. That runs out near the end of the withdrawal's save, so the new order is refused as `not_saved`.

**The right answer.** `withdraw` returns true within about 0.2 s. README.md says that it "waits until the withdrawal is saved", and that save ends after 70 ms.

**What it did.** It waited for as long as nothing else was saved. After 120 s a second watch read the order as `withdrawn`, and `withdraw` still hadn't returned. It returned only when an order for another serial was saved. On a quiet line that could be days, and the watch can't end meanwhile.

It depends on the order of the tasks. Of 0 to 40 calls of `may_wait`, it waited with 3, 11, 19, 27 and 35, and the others took 0.2 s. The package's own fakes show it too. Call `onu.Shelf.set_delay(50ms)`, make the same calls inside `simulate(only: [], …)` with a limit of 45 ms on the new order, and run `stet test --thorough`. `withdraw` then waits out a deadline of an hour.

### Gaps for the owner to decide
1. **One record that the storage won't take holds up every unit.** A failure's text is saved whole, and changes share a save. With storage that fails any save with a record over 65,535 bytes, one step failed with 70,000 bytes of text. Every save then failed, so another unit's playbook stalled after its first step, and a new order was refused. That lasted until the failed order was forgotten, and the package doesn't say which order is at fault. Should a saved reason be cut short?
2. **Running out of memory leaves orders stuck, and not just unreported.** With storage, 300 MB and no `max_open`, 30,000 orders were accepted, and then their units came up together. About 12,860 never ran or reported, in each of three runs, and still showed as unfinished once the rest had ended. Their serials refused new orders. For the one that was tried, `withdraw` waited out its whole deadline of 20 s, and `forget` returned false. The watch returned normally. README.md warns of lost reports and taken serials, but not that `withdraw` then hangs. 20,000 orders all completed.
3. **Another project can't print an outcome.** With `outcome` from a report, `"{outcome}"` is refused as `not-printable`, and so is the step that `stopped_at()` gives. A whole report prints, and so do a step's name and status.

### What else was tried, and was right
- Records with five outcomes, saved by the version before `forget` under another import name and read by this one, and the other way around. The fakes, in another project's tests.
- 5,000 steps or `on_end`s that panic, among as many good ones. A step that attaches an order and then panics. Among good playbooks, a step that takes memory until it's stopped, and one that goes on retrying after its cancel.
- 65,536 saved playbooks with slow `on_end`s, with `runs.stop_all()`, with a loss of the terminal, and with units that come up one at a time, each in under 7 s.
- README.md's 8,192 playbooks in 300 MB, with storage, all unplugged at once and resumed by their `on_end`. They took 125 MB.
- No memory is kept by 200,000 orders that each attach the next, by two million units that come and go, or by 500 panics that each hold 1 MB.
- Orders from `tasks.isolated` calls with limits. Loops of `withdraw` and `forget` past the caller's deadline. 200 watches cut off by deadlines at various points.
- Storage that times out by its own limit for 8 s and recovers, and then a cancel during a save. A failure's text of 90 MB, across a restart.
