// Gives each machine the reservations that it's in.
part of snapshot

// The reservations that aren't past are refused for the same mistakes as maintenance, and for a
// name that's used twice.
spec fn are_accepted(reservations: [Reservation], listed: [ListedMachine]) -> Bool {
  every at, entry in reservations {
    is_accepted(entry.window, listed)
      and every earlier in reservations[..at] { earlier.name != entry.name }
  }
}

fn check_reservations(current: [Reservation], listed: [ListedMachine]) {
  claim succeeds == are_accepted(current, listed)

  known = Set.of(listed.map(machine => machine.name))
  var names = Set<Text>()
  for entry in current {
    if entry.window.end <= entry.window.start {
      fail Mismatch.reservation_without_length(entry.name)
    }

    if not names.add(entry.name) { fail Mismatch.repeated_reservation(entry.name) }
    if entry.window.machines.first_where(name => not known.has(name)) is some(name) {
      fail Mismatch.reservation_on_unknown_machine(entry.name, name)
    }
  }
}

// The machine has each reservation that's for it, and no other.
spec fn follows_reservations(
  held: [Reserved],
  name: Text,
  current: [Reservation],
  now: Moment,
) -> Bool {
  own = those_for(name, current)
  are_reserved_as(held, own, own, now)
}

spec fn those_for(name: Text, reservations: [Reservation]) -> [Reservation] {
  reservations.filter(entry => entry.window.machines.is_empty() or entry.window.machines.has(name))
}

spec fn are_reserved_as(
  held: [Reserved],
  entries: [Reservation],
  others: [Reservation],
  now: Moment,
) -> Bool {
  held.size == entries.size
    and every at, each in held { is_reserved_as(each, entries[at], others, now) }
}

// Whatever the rounding, a reservation's own jobs get no instant after its end that another of the
// machine's reservations has.
spec fn overruns_none(held: [Reserved], name: Text, current: [Reservation], now: Moment) -> Bool {
  own = those_for(name, current)
  held.size == own.size and every at, each in held {
    every other in own {
      each.end <= each.start
        or min(micros_at(now, each.end), other.window.end.micros())
          <= max(own[at].window.end, other.window.start).micros()
    }
  }
}

// Returns a list for each of the machines, in their order.
fn reservations_by_machine(
  machines: [ListedMachine],
  current: [Reservation],
  now: Moment,
) -> List<List<Reserved>> {
  proved require every entry in current {
    entry.window.start < entry.window.end and now < entry.window.end
  }

  claim result.size == machines.size and every index, held in result {
    follows_reservations(held, machines[index].name, current, now)
  }

  var lists = List.filled(machines.size, List<Reserved>())
  for at, entry in current {
    invariant lists.size == machines.size and every index, list in lists {
      name = machines[index].name
      are_reserved_as(list, those_for(name, current[..at]), those_for(name, current), now)
    }

    names = Set.of(entry.window.machines)
    overrun = overrun_by(entry.window, current, now)
    for index, machine in machines {
      invariant lists.size == machines.size and every each, list in lists {
        name = machines[each].name
        done = if each < index { at + 1 } else { at }
        are_reserved_as(list, those_for(name, current[..done]), those_for(name, current), now)
      }

      if not names.is_empty() and not names.has(machine.name) { continue }

      is_followed = overrun.any(
        other => other.window.machines.is_empty() or other.window.machines.has(machine.name)
      )
      lists[index].push(reserved(entry, is_followed, now))
    }
  }

  lists
}
