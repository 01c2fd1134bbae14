// Refuses a reply whose Date is too far from this computer's clock.
part of servers

const max_clock_difference = 2m

// The servers' times are counted from this computer's clock, so if that's fast, every job seems
// closer to its end. With no Date that can be read, the clock is trusted.
fn check_clock(server_name: Str, headers: web.Headers, now: Moment) {
  claim fails
    == (date_of(headers, now) is some(sent)
      and (sent.micros() - now.micros().floor_div(1_000_000) * 1_000_000).abs() > 120_000_000)

  date = date_of(headers, now) else return

  // A Date has no fraction of a second, so the clock's is dropped too.
  ahead = date - now.round_down(1s)
  if ahead.abs() > max_clock_difference {
    fail error.other(explain_wrong_date(server_name, ahead, age_of(headers)))
  }
}

// Blames a cache if the reply's Age accounts for its Date, and otherwise the clock.
fn explain_wrong_date(server_name: Str, ahead: Duration, age: Duration?) -> LogLine {
  if age is some(held) and (ahead + held).abs() <= max_clock_difference {
    how_long: LogLine = if held < 90s { "1 minute" } else { "{nearest_minutes(held)} minutes" }
    return "the {server_name} server's reply came from a cache, and is about {how_long} old"
  }

  minutes = nearest_minutes(ahead.abs())
  "this computer's clock differs from the {server_name} server's by about {minutes} minutes"
}

fn nearest_minutes(length: Duration) -> Int { (length + 30s) / 1m }

fn age_of(headers: web.Headers) -> Duration? {
  Duration.from_seconds(try headers.get("age")?.parse_digits(10))
}

// HTTP has only GMT, but some servers have other names for it.
fn date_of(headers: web.Headers, now: Moment) -> Moment? {
  date = try headers.get("date")
  (local_time, zone) = date.cut_last(' ')
  is_utc = zone?.upper_ascii() is some("UTC" | "+0000" | "-0000")
  time.parse_http(if is_utc { "{local_time} GMT" } else { date }, now)
}
