// How much of one machine is in use over time, kept as steps so that a search for a gap doesn't
// have to add up the jobs.
import ./cluster { Period, Positive, Resources, Time, Use, memory_at, processors_at }

// What's in use from this time until the next step. The last step lasts forever.
data Step { from: Time, processors: Int, memory: Int }

pub type Usage { steps: List<Step>, pub readonly added: List<Use> }
  claim are_in_order(@steps)
  claim add_up_to(@steps, @added)
  claim @steps[@steps.size - 1].processors == 0 and @steps[@steps.size - 1].memory == 0

spec fn are_in_order(steps: [Step]) -> Bool {
  steps.size > 0 and steps[0].from == 0 and every i in 0..steps.size {
    every j in i + 1..steps.size { steps[i].from < steps[j].from }
  }
}

spec fn is_step_at(steps: [Step], index: Int, time: Int) -> Bool {
  0 <= index < steps.size
    and steps[index].from <= time
    and (index + 1 == steps.size or time < steps[index + 1].from)
}

spec fn add_up_to(steps: [Step], added: [Use]) -> Bool {
  every index in 0..steps.size {
    every time: Int {
      if is_step_at(steps, index, time) {
        steps[index].processors == processors_at(added, time)
          and steps[index].memory == memory_at(added, time)
      }
    }
  }
}

pub fn Usage.new() -> Usage {
  claim result.added.is_empty()

  Usage { steps: [Step { from: 0, processors: 0, memory: 0 }], added: [] }
}

fn step_at(steps: [Step], time: Time) -> Size {
  proved require are_in_order(steps)
  claim is_step_at(steps, result, time)

  steps.partition_point(step => step.from <= time) - 1
}

// Makes a step begin at this time, and returns its index.
fn Usage.split_at(edit self, time: Time) -> Size {
  claim @added == old @added
  claim result < @steps.size and @steps[result].from == time
  claim every i in 0..(old @steps).size {
    if (old @steps)[i].from <= time { i <= result and @steps[i].from == (old @steps)[i].from }
  }

  index = step_at(@steps, time)
  if @steps[index].from == time { return index }

  @steps.insert(index + 1, Step { ..@steps[index], from: time })
  index + 1
}

pub fn Usage.add(edit self, use: Use) {
  claim @added == old @added + [use]

  first = @split_at(use.period.start)
  end = @split_at(use.period.end)
  for index in first..end {
    @steps[index].processors += use.resources.processors
    @steps[index].memory += use.resources.memory
  }

  @added.push(use)
}

pub spec fn Usage.is_within_at(self, limit: Resources, time: Int) -> Bool {
  processors_at(@added, time) <= limit.processors and memory_at(@added, time) <= limit.memory
}

pub spec fn Usage.stays_within(self, limit: Resources, start: Int, length: Int) -> Bool {
  every time in start..start + length { @is_within_at(limit, time) }
}

// Returns the first time, from `not_before` on, at which usage stays within `limit` for `length`
// seconds. There always is one, since every use ends.
pub fn Usage.first_gap(self, limit: Resources, length: Positive, not_before: Time) -> Time {
  claim result >= not_before and @stays_within(limit, result, length)
  claim every start in not_before..result { not @stays_within(limit, start, length) }

  var start = not_before
  for index in step_at(@steps, not_before)..@steps.size {
    invariant every time: Int {
      if start <= time and (index == @steps.size or time < @steps[index].from) {
        @is_within_at(limit, time)
      }
    }

    // Each start that was passed over would have run into a step that's over the limit.
    invariant every early in not_before..start { not @stays_within(limit, early, length) }

    step = @steps[index]
    if step.from - start >= length { break }
    if step.processors > limit.processors or step.memory > limit.memory {
      prove every early in start..@steps[index + 1].from {
        not @is_within_at(limit, max(early, step.from))
      }

      start = @steps[index + 1].from
    }
  }

  start
}
