// An exercise size as the instructor types it, such as 4:8G:20m.
import settings
import time
import ./cluster { Job, Positive, Resources }
import ./rounding { seconds_rounded_up }

pub data Exercise { label: Text, job: Job }

pub Exercise is Shown {
  fn text(self) -> Text { @label }
}

pub Exercise is FromText {
  misfit = "must be PROCESSORS:MEMORY:TIME, such as 4:8G:20m"

  fn read(text: Str) -> Exercise? {
    [processors, memory, length] = text.split(':').list() else return none
    resources = Resources {
      processors: try Positive.of(try processors.to_int()),
      memory: try parse_megabytes(memory),
    }

    Exercise { label: text, job: Job { resources, length: try parse_seconds(length) } }
  }
}

// A bare number is refused, since a guess at its unit could be wrong by a thousand times.
fn parse_megabytes(text: Str) -> u32? {
  if not (try text.bytes.last()).is_letter() { return none }

  bytes = try settings.SizeBase.binary.parse_size(text)
  u32.of(bytes.ceil_div(1 << 20))
}

fn parse_seconds(text: Str) -> Positive? {
  length = try time.parse_duration(text)
  Positive.of(seconds_rounded_up(length))
}
