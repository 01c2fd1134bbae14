test "times are rounded up to a minute" {
  expect [1, 60, 61, 3540, 3541, 3601, 180_000].map(seconds => hours_and_minutes(Time(seconds)))
    == ["1m", "1m", "2m", "59m", "1h00m", "1h01m", "50h00m"]
}
