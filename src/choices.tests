fn choices_for(partitions: [List<Text>], reservations: [Text] = []) -> Choices {
  Choices(
    partitions.map(names => ListedMachine {
      name: "n",
      processors: 1,
      memory_mb: 1,
      partitions: names,
    }),
    reservations,
  )
}

test "no choice is needed if the machines have the same partitions, in any order" {
  choices_for([]).check(Scope {})
  choices_for([[], []]).check(Scope {})
  choices_for([["a", "b"], ["b", "a", "b"]]).check(Scope {})
}

test "a choice is needed if any machine lacks a partition that another has" {
  expect choices_for([["a"], []]).check(Scope {}) fails WrongChoice.none_given
  expect choices_for([[], ["a"]]).check(Scope {}) fails WrongChoice.none_given
  expect choices_for([["a", "a"], ["a", "b"]]).check(Scope {}) fails WrongChoice.none_given
}

test "a partition has to match a listed one exactly" {
  choices = choices_for([["a"], ["b"]])
  choices.check(Scope { partition: each("a", "b") })
  expect choices.check(Scope {
    partition: each("A", "a ", ""),
  }) fails WrongChoice.unknown_partition(_)
}

test "a reservation is choice enough, and both names are checked" {
  choices = choices_for([["a"], ["b"]], ["class"])
  choices.check(Scope { partition: each(none, "a"), reservation: "class" })
  expect choices.check(Scope {
    partition: "c",
    reservation: "class",
  }) fails WrongChoice.unknown_partition("c")

  expect choices.check(Scope {
    partition: "a",
    reservation: "Class",
  }) fails WrongChoice.unknown_reservation("Class")
}

test "each name is shown once, and can't add a line" {
  expect "{choices_for([["b", "a"], ["a", "x\ny"]])}"
    == `Partitions: "b", "a", "x\x0ay". Reservations: none.`
  expect "{choices_for([[]], ["class"])}" == `Partitions: none. Reservations: "class".`
}
