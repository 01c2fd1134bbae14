// Refuses lists that don't agree with each other, or with themselves.
part of snapshot

// To skip one of these would make a busy machine look free, so each stops the forecast.
pub type Mismatch =
  | repeated_machine(name: Text)
  | job_on_unknown_machine(id: Int, name: Text)
  | wrong_maintenance(WindowMistake)
  | wrong_reservation(name: Text, WindowMistake)
  | repeated_reservation(name: Text)

pub type WindowMistake = no_length(start: Moment, end: Moment) | unknown_machine(name: Text)

pub Mismatch is Shown {
  fn text(self) -> LogLine {
    match self {
      :repeated_machine(name) => "machine {name} is listed twice"
      :job_on_unknown_machine(id, name) => "job {id} runs on machine {name}, which isn't listed"
      :wrong_maintenance(:unknown_machine(name)) =>
        "machine {name} has maintenance, but isn't listed"
      :wrong_maintenance(:no_length(start, end)) =>
        "the maintenance from {start} to {end} must end after it starts"
      :wrong_reservation(reservation, :unknown_machine(name)) =>
        "reservation {reservation} has machine {name}, which isn't listed"
      :wrong_reservation(name, :no_length(_, _)) => "reservation {name} must end after it starts"
      :repeated_reservation(name) => "reservation {name} is listed twice"
    }
  }
}

fn roster_of(listed: [ListedMachine]) -> Roster {
  claim succeeds == has_no_repeats(listed)
  claim if succeeds { result.names == listed.map(entry => entry.name) }

  var known = Roster()
  for at, entry in listed {
    invariant has_no_repeats(listed[..at]) and known.names == listed[..at].map(each => each.name)

    if not known.add(entry.name) { fail Mismatch.repeated_machine(entry.name) }
  }

  known
}

fn check_jobs(jobs: [RunningJob], known: Roster) {
  claim succeeds == every job in jobs { are_listed(job.machines, known.names) }

  for job in jobs {
    if known.first_unknown(job.machines) is some(name) {
      fail Mismatch.job_on_unknown_machine(job.id, name)
    }
  }
}

fn check_maintenance(current: [Window], known: Roster) {
  claim succeeds == every window in current { is_accepted(window, known.names) }

  for window in current {
    if mistake_in(window, known) is some(mistake) { fail Mismatch.wrong_maintenance(mistake) }
  }
}

fn check_reservations(current: [Reservation], known: Roster) {
  claim succeeds == are_accepted(current, known.names)

  var names = Set<Text>()
  for entry in current {
    mistake = mistake_in(entry.window, known)

    // Of several mistakes, no length is reported first, and then a repeated name.
    if not names.add(entry.name) and mistake is not some(:no_length(_, _)) {
      fail Mismatch.repeated_reservation(entry.name)
    }

    if mistake is some(found) { fail Mismatch.wrong_reservation(entry.name, found) }
  }
}

fn mistake_in(window: Window, known: Roster) -> WindowMistake? {
  claim (result is none) == is_accepted(window, known.names)

  if window.end <= window.start { return :no_length(window.start, window.end) }

  :unknown_machine(try known.first_unknown(window.machines))
}

spec fn has_no_repeats(listed: [ListedMachine]) -> Bool {
  every i in 0..listed.size {
    every j in 0..i { listed[j].name != listed[i].name }
  }
}

spec fn are_listed(names: [Text], listed: [Text]) -> Bool {
  every name in names { listed.has(name) }
}

spec fn is_accepted(window: Window, listed: [Text]) -> Bool {
  window.start < window.end and are_listed(window.machines, listed)
}

// The reservations that aren't past are refused for the same mistakes as maintenance, and for a
// name that's used twice.
spec fn are_accepted(reservations: [Reservation], listed: [Text]) -> Bool {
  every at, entry in reservations {
    is_accepted(entry.window, listed)
      and every earlier in reservations[..at] { earlier.name != entry.name }
  }
}
