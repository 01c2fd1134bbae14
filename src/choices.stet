// What the instructor may name in --partition, and when that's needed.
import ./cluster { Scope }
import ./snapshot { ListedMachine }

// `is_divided` is true unless all of the listed machines have the same partitions.
pub data Choices { partitions: List<Text> = [], is_divided: Bool = false }

pub type WrongChoice = unknown_partition(name: Text) | none_given

pub fn Choices.new(listed: [ListedMachine]) -> Choices {
  claim result.are_those_of(listed)

  var names = Set<Text>()
  for machine in listed { names.extend(machine.partitions) }

  is_divided = listed.any(machine => not Set.of(machine.partitions).has_all(names))
  Choices { partitions: names.keys(), is_divided }
}

pub spec fn Choices.are_those_of(self, listed: [ListedMachine]) -> Bool {
  (every name: Text {
    @partitions.has(name) == listed.any(machine => machine.partitions.has(name))
  })
    and @is_divided == any one in listed {
      any other in listed {
        any name in one.partitions { not other.partitions.has(name) }
      }
    }
}

// On a divided cluster, a class with no scope would be put on machines that it may not use.
pub fn Choices.check(self, class: Scope) {
  claim succeeds
    == if class.partition is some(name) { @partitions.has(name) } else { not @is_divided }

  if class.partition is some(name) and not @partitions.has(name) {
    fail WrongChoice.unknown_partition(name)
  }

  if class.is_empty() and @is_divided { fail WrongChoice.none_given }
}

pub WrongChoice is Shown {
  fn text(self) -> LogLine {
    match self {
      :unknown_partition(name) => "no machine is in the partition {name}"
      :none_given => "the machines aren't all in the same partitions, so give --partition"
    }
  }
}

pub Choices is Shown {
  fn text(self) -> LogLine { "Partitions: {in_quotes(@partitions)}." }
}

fn in_quotes(names: [Text]) -> LogLine {
  if names.is_empty() { return "none" }

  var line: LogLine = ""
  for at, name in names {
    if at > 0 { line.add(", ") }
    line.add(quoted_line(name))
  }

  line
}
