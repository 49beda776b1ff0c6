// Holds a cancel back from the watch's scope until the watch's own runs have ended.
//
// A scope that's canceled stops its runs one by one, and each stop costs as much as there are tasks
// ready, so the whole takes quadratic time. Closing the watch ends all of its own in linear time.

import tasks

pub shared port Crew = Roster { add, remove, any_member, cancel, is_canceled, canceled_key }

// Each run is a unit of work. A count wouldn't do, since a run that's killed for lack of memory may
// never get to say that it has ended.
pub type Roster {
  members: Set<tasks.UnitId> = Set(),
  was_canceled: Bool = false,
  canceled: tasks.Notify,
}

pub fn Roster.new() -> Roster { Roster { canceled: tasks.Notify.new() } }

fn Roster.add(edit self, member: tasks.UnitId) { @members.add(member) }

fn Roster.remove(edit self, member: tasks.UnitId) { _ = @members.swap_remove(member) }

fn Roster.any_member(self) -> tasks.UnitId? {
  if @members.is_empty() { none } else { @members.key_at(0) }
}

fn Roster.cancel(edit self) {
  @was_canceled = true
  @canceled.wake_all()
}

fn Roster.is_canceled(self) -> Bool { @was_canceled }

fn Roster.canceled_key(self) -> tasks.Notify { @canceled }

pub unique type Membership { member: tasks.UnitId } cleanup Crew.remove(member)

// Each of the watch's runs calls this, and holds the result until it ends.
pub fn join() -> Membership {
  membership = Membership { member: tasks.current_unit() }
  Crew.add(membership.member)
  membership
}

// Calls `f`. The caller's cancel or deadline reaches it only once no member is left, or 5 s later.
pub fn shelter<E>(f: fn() fails E) fails E {
  tasks.cancel_when(
    () => as_cleanup(() => tasks.cancel_when(f, () => {
      _ = Crew.canceled_key().wait_until(() => Crew.is_canceled())
      wait_for_members()
    })),
    () => {
      while tasks.may_wait() { _ = tasks.sleep(forever) }
      Crew.cancel()
    },
  )
}

fn wait_for_members() {
  while tasks.may_wait() and Crew.any_member() is some(member) {
    tasks.cancel_on_end(member, () => if not member.has_ended() { _ = tasks.sleep(forever) })
    if member.has_ended() { Crew.remove(member) }
  }
}
