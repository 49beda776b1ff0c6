# Reviews

## 2027-01-07, after `forget` was added
One bug was found. It needs tens of thousands of open playbooks.

### Bug: canceling a large watch takes quadratic time, and its last save is then lost
**Input.** A built program calls `watch_with_storage` inside `tasks.cancel_when`, with storage in memory whose saves always work and take 100 ms. It attaches N orders of three steps, with an empty `on_end`, and no unit comes up. It withdraws one order 80 ms before the cancel, and another 50 ms before it. Once the watch has returned, a second watch reads the same storage.

**The right answer.** The watch returns within about a second, and the next one has two orders `withdrawn` and the rest `watch_ended`. README.md says that a cancel stops every playbook at once, that it cuts only a caller's wait short, and that the watch then has 5 s to save. This storage needs 0.2 s of those. It sets no limit on the number of playbooks but memory.

**What it did.**

| N | From the cancel to the return | What the next watch found |
|-|-|-|
| 8,192 | 0.4 s | the right answer |
| 16,384 | 0.8 s | the right answer |
| 32,768 | 3.4 s | the right answer |
| 50,000 | 4.9 s | the right answer |
| 65,536 | 10 s, in each of three runs | every order `restarted`, including the two that were withdrawn |
| 200,000 | 91 s | the same |

So both withdrawn orders are back on the list, and code that resumes the list would run them. `withdraw` had returned true and the watch returned normally. The only sign is the runtime's log line "cleanup failed: … it ran out of time". At 32,768, the size that README.md tests, two thirds of the 5 s are gone already.

A deadline does the same as a cancel, and so do playbooks that are in a step. `watch` without storage is slow too: 2.7 s for 32,768. But when the code that takes orders fails instead, 65,536 playbooks end and are saved in about 2 s.

### Gaps for the owner to decide
Each was seen, and each follows from a rule in README.md or NOTES.md.
1. **`withdraw` and then `forget` doesn't always get rid of an order,** though README.md advises that pair. Call them while the order is being saved, or while a deregistered playbook's step is returning and its `on_end` resumes it. Both return false, just as for a serial with no order, and the order goes on to complete. Should `withdraw` wait for an order that's being saved, and then stop it?
2. **Resuming forgets that a step was interrupted.** Unplug a unit during "billing", resume it, and kill the process before the unit is back. The next watch shows `billing canceled`, as if it had never started. `resume(…, took_effect: true)` then runs "billing" again. Should the report keep `interrupted` until that step starts again?
3. **A second `forget` can drop a different order.** README.md says to call it again to be sure of the save. If a new order for that serial has been attached and has stopped in between, the second call drops that one, and returns true.
4. **A canceled watch doesn't say that it left changes unsaved.** Withdraw an order while saves fail, and cancel the watch. `withdraw` returns true, the watch returns normally, and the next one lists the order as `restarted`. Should the watch fail then?
5. **A step can be locked out until the customer unplugs.** If a unit leaves and comes back while no watch runs, its interrupted step is refused as `already_ran`. So is a step whose code never began, if a kill followed the save of its start. `forget` doesn't lift that, so the operator has to rename the step or say that it took effect.
6. **A refused order can replace a stopped one's report.** After an order stopped partway, offer an empty playbook while saves seem to fail but are written. It's refused as `not_saved`, but a kill then leaves the serial `completed`, so the stopped order is no longer listed.
7. **A step can start after its unit's deregistration has reached the socket,** if another unit's step holds the core meanwhile. "billing" ran 100 ms after the deregistration was sent, and was recorded as interrupted. SPEC.md says that this never happens.

### What else was tried, and was right
- README.md's example in a new project, with repeated, padded, signed, empty and non-ASCII serials. Step names that are empty or have line breaks and accents, across a restart.
- `withdraw` and `forget` during a step that ignores its cancel for 40 s. A new order after `forget`, in the same registration and the next.
- 65,536 orders attached, withdrawn and forgotten at once, in 3 s. As many unplugged at once, with each `on_end` forgetting and attaching again, in 6 s. A million orders over 1,000 serials, in 14 MB. 100,000 saved serials with the terminal down, and a playbook of 1,000 steps.
- demo/on_disk.stet with its file cut at every length, each bit flipped, doubled and zeroed, all of which it refused. Also through a link, with no folder, and with two processes at once.
- The compiler refuses a desk that's used inside another watch or `runs.scope`.

### What's called proved
In a scratch copy, three slips in core/units.stet left the claims of their methods proved: `offer` not asking for a save, `begin_save` leaving marked units out, and `end_save` taking a unit's present state as saved in place of what was written. The proofs across restarts use a stand-in for that file. README.md now says that this part is only tested.
