// Every other reply has the right date.
fn failure_with_date(date: Text, at: ReplyIndex, age: Text? = none) -> Text {
  right_date = time.format_http(Clock.now())
  var replies = whole_reading().map(reply => Reply { ..reply, date: right_date })
  replies[at] = Reply { ..replies[at], date, age }
  failure_of(replies)
}

// The ways to write the time zone. Letter case doesn't matter in a Date.
table Zone   | written: Str {
  gmt        | "GMT"
  utc        | "UTC"
  lower_case | "utc"
  plus_zero  | "+0000"
  minus_zero | "-0000"
}

fn expect_clock_is_judged(skew_seconds: Int, zone: Zone, at: ReplyIndex) {
  date = time.format_http(Clock.now() + 1s * skew_seconds).replace("GMT", zone.written)
  failure = failure_with_date(date, at)
  if skew_seconds.abs() <= 120 {
    expect failure == "it was read"
  } else {
    server = whole_reading()[at].server
    minutes = (F64(skew_seconds.abs()) / 60.0).round()
    expect failure.ends_with("clock differs from the {server} server's by about {minutes} minutes")
  }
}

test "any one reply that's over two minutes off stops the reading" (
  skew: i32,
  zone: Zone,
  at: ReplyIndex,
) {
  expect_clock_is_judged(skew, zone, at)
}

test "every reply's Date may be two minutes off either way, and no more" {
  expect_clock_is_judged(each(-121, -120, 120, 121), each(Zone.all), ReplyIndex(each(0..12)))
}

// The reply has been held for `age` seconds, and its server's clock is `drift` seconds ahead.
fn expect_right_blame(age: Int, drift: Int, at: ReplyIndex) {
  date = time.format_http(Clock.now() + 1s * (drift - age))
  without = failure_with_date(date, at)
  failure = failure_with_date(date, at, "{age}")
  if without == "it was read" or drift.abs() > 120 {
    expect failure == without
  } else {
    Reply { list, server, .. } = whole_reading()[at]
    minutes = if age < 90 { "1 minute" } else { "{(F64(age) / 60.0).round()} minutes" }
    expect failure
      == "can't read the {list}: the {server} server's reply came from a cache, and is about {minutes} old"
  }
}

type Drift = Int where -300 <= it <= 300

test "a cache is blamed exactly when its Age explains a refusal" (
  age: u32,
  drift: Drift,
  at: ReplyIndex,
) {
  expect_right_blame(age, drift, at)
}

test "a cache is blamed only if its Age brings the Date within two minutes" {
  expect_right_blame(each(0, 1, 89, 90, 241, 100_000), each(-121, -120, 120, 121), 0)
}

test "an Age that can't be read, or is far too long, changes nothing" {
  date = time.format_http(Clock.now() + each(-5m, 0s, 5m))
  age = each("", "-300", "300s", "300.0", "{Int.max_value()}", "9".repeat(30))
  expect failure_with_date(date, 0, age) == failure_with_date(date, 0)
}

test "a Date that can't be read is ignored" {
  date = each("", "yesterday", "2020-01-01T00:00:00Z", "Wed, 32 Jan 2020 00:00:00 GMT")
  expect failure_with_date(date, 0) == "it was read"
}

test "the Date of a reply that failed is ignored" {
  replies = whole_reading()
  failed = Reply { ..replies[0], status: 503, body: "", date: "Wed, 01 Jan 2020 00:00:00 GMT" }
  expect snapshot_of([failed] + replies).waiting.size == 5
}
