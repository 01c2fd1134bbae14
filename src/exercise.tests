import ./builders { job }

test "a size has processors, memory and a time" {
  expect Exercise.read("4:8G:20m") == Exercise { label: "4:8G:20m", job: job(4, 1200, 8192) }
  expect Exercise.read("1:512MB:1h30m")?.job == job(1, 5400, 512)
  expect Exercise.read("1:1.5g:90s")?.job == job(1, 90, 1536)
}

test "a fraction of a megabyte or a second is rounded up" {
  expect Exercise.read("1:1K:1.5s")?.job == job(1, 2, 1)
}

test "a size with a part that's missing, has no unit or is out of range is refused" {
  expect Exercise.read(each("", "4:8G", "4:8G:20m:1", "4::20m", "4:8:20m", "4:8G:20")) is none
  expect Exercise.read(each("0:8G:20m", "4:-8G:20m", "4:8G:0s", "4:8G:-5m")) is none
  expect Exercise.read(each("4294967296:8G:20m", "4:4P:20m", "4:8G:200y")) is none
}

test "no text makes the reader panic" (processors: Text, memory: Text, length: Text) {
  _ = Exercise.read("{processors}:{memory}:{length}")
}
