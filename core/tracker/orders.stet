// Each serial's latest order: reporting on it, listing it and forgetting it.

part of tracker

// Returns the ticket of the latest playbook that this watch has accepted for this serial.
fn Tracker.ticket(self, serial: Serial) -> Ticket? { @entries.get(serial)?.ticket }

fn Tracker.report(self, serial: Serial) -> Report? {
  claim if @latest(serial) is some(playbook) {
    result == playbook.report(serial)
  } else {
    result is none
  }

  entry = try @entries.get(serial)
  (try entry.unit.latest).report(serial)
}

// Returns the latest report of each serial that's listed, in order of serial.
fn Tracker.list(self) -> List<Report> {
  claim every report in result {
    @report(report.serial) == report
      and report.outcome != :completed
      and report.outcome != :withdrawn
  }

  claim every serial, entry in @entries {
    if entry.unit.has_order_to_resume() {
      any report in result { report.serial == serial }
    }
  }

  claim every at in 1..result.size { result[at - 1].serial <= result[at].serial }

  var reports = List<Report>()
  for serial, entry in @entries {
    if entry.unit.latest is some(playbook) and playbook.is_listed() {
      reports.push(playbook.report(serial))
    }
  }

  reports.sort_by(report => report.serial)
  reports
}

// Returns false if there was no order that could be dropped.
fn Tracker.forget(edit self, serial: Serial) -> Bool {
  spec before = (old self).unit(serial)

  claim result
    == (@is_open
      and before.latest is not none
      and not before.is_attached
      and not @offers.has(serial))
  claim if result {
    before.has_ended() and @latest(serial) is none
  } else {
    identical(self, old self)
  }

  claim if result and @ledger.has_storage { @is_saving_forgetting(serial) }
  claim others_are_unchanged(old self, self, serial) and identical(@offers, old @offers)

  if not @is_open or @offers.has(serial) { return false }
  edit entry = @entries.get(serial) else return false
  if not entry.unit.forget() { return false }
  @ledger.forget_order(serial)
  true
}

// Whether a restart could still bring back an order that was forgotten.
fn Tracker.is_saving_forgetting(self, serial: Serial) -> Bool {
  @ledger.unsaved_forgettings.has(serial)
}
