fn choices_for(partitions: [List<Text>]) -> Choices {
  Choices(partitions.map(names => ListedMachine {
    name: "n",
    processors: 1,
    memory_mb: 1,
    partitions: names,
  }))
}

test "no choice is needed if the machines have the same partitions, in any order" {
  choices_for([]).check(Scope {})
  choices_for([[], []]).check(Scope {})
  choices_for([["a", "b"], ["b", "a", "b"]]).check(Scope {})
}

test "a choice is needed if any machine lacks a partition that another has" {
  expect choices_for([["a"], []]).check(Scope {}) fails WrongChoice.none_given
  expect choices_for([[], ["a"]]).check(Scope {}) fails WrongChoice.none_given
  expect choices_for([["a", "a"], ["a", "b"]]).check(Scope {}) fails WrongChoice.none_given
}

test "a partition has to match a listed one exactly" {
  choices = choices_for([["a"], ["b"]])
  choices.check(Scope { partition: each("a", "b") })
  expect choices.check(Scope {
    partition: each("A", "a ", ""),
  }) fails WrongChoice.unknown_partition(_)
}

test "each name is shown once, and can't add a line" {
  expect "{choices_for([["b", "a"], ["a", "x\ny"]])}" == `Partitions: "b", "a", "x\x0ay".`
  expect "{choices_for([[]])}" == "Partitions: none."
}
