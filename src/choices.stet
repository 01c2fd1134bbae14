// What the instructor may name in --partition and --reservation, and when one of them is needed.
import ./cluster { Scope }
import ./snapshot { ListedMachine }

// `is_divided` is true unless all of the listed machines have the same partitions.
pub data Choices {
  partitions: List<Text> = [],
  reservations: List<Text> = [],
  is_divided: Bool = false,
}

pub type WrongChoice = unknown_partition(name: Text) | unknown_reservation(name: Text) | none_given

pub fn Choices.new(listed: [ListedMachine], reservations: [Text]) -> Choices {
  claim result.are_those_of(listed) and result.reservations == reservations

  var names = Set<Text>()
  for at, machine in listed {
    invariant every name: Text {
      names.has(name) == listed[..at].any(each => each.partitions.has(name))
    }

    names.extend(machine.partitions)
  }

  is_divided = listed.any(machine => not Set.of(machine.partitions).has_all(names))
  Choices { partitions: names.keys(), reservations, is_divided }
}

pub spec fn Choices.are_those_of(self, listed: [ListedMachine]) -> Bool {
  (every name: Text {
    @partitions.has(name) == listed.any(machine => machine.partitions.has(name))
  })
    and @is_divided == any one in listed {
      any other in listed {
        any name in one.partitions { not other.partitions.has(name) }
      }
    }
}

// On a divided cluster, a class with no scope would be put on machines that it may not use.
pub fn Choices.check(self, class: Scope) {
  claim succeeds == match (class.partition, class.reservation) {
    (none, none) => not @is_divided
    (some(partition), none) => @partitions.has(partition)
    (none, some(reservation)) => @reservations.has(reservation)
    (some(partition), some(reservation)) =>
      @partitions.has(partition) and @reservations.has(reservation)
  }

  if class.partition is some(name) and not @partitions.has(name) {
    fail WrongChoice.unknown_partition(name)
  }

  if class.reservation is some(name) and not @reservations.has(name) {
    fail WrongChoice.unknown_reservation(name)
  }

  if class.is_empty() and @is_divided { fail WrongChoice.none_given }
}

pub WrongChoice is Shown {
  fn text(self) -> LogLine {
    match self {
      :unknown_partition(name) => "no machine is in the partition {name}"
      :unknown_reservation(name) => "the reservation {name} isn't listed, or is past"
      :none_given =>
        "the machines aren't all in the same partitions, so give --partition or --reservation"
    }
  }
}

pub Choices is Shown {
  fn text(self) -> LogLine {
    "Partitions: {in_quotes(@partitions)}. Reservations: {in_quotes(@reservations)}."
  }
}

fn in_quotes(names: [Text]) -> LogLine {
  if names.is_empty() { return "none" }

  var line: LogLine = ""
  for at, name in names {
    if at > 0 { line.add(", ") }
    line.add(quoted_line(name))
  }

  line
}
