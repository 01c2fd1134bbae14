// The plain values that a forecast is made of. Times are whole seconds from the moment of the
// forecast, and memory is in megabytes.

pub type Time = Int where it >= 0
pub type Positive = u32 where it >= 1

// A period includes its start and not its end, so one job can start just as another ends.
pub data Period { start: Time, end: Time } where start < end

pub data Resources { processors: u32, memory: u32 }

// What one job holds of one machine, and when.
pub data Use { period: Period, resources: Resources }

pub spec fn Period.covers(self, time: Int) -> Bool { @start <= time < @end }

pub spec fn processors_at(all_uses: [Use], time: Int) -> Int {
  all_uses.sum(use => if use.period.covers(time) { Int(use.resources.processors) } else { 0 })
}

pub spec fn memory_at(all_uses: [Use], time: Int) -> Int {
  all_uses.sum(use => if use.period.covers(time) { Int(use.resources.memory) } else { 0 })
}
