// What the chart shows: the last four seconds of work on the wool, at 30 samples a second.
import ./hold { Hold }

pub const trace_length = 120
const steps_per_sample = 16

// The greatest strain on the wool in a short time, and how many hooks let go in it.
pub data Sample { newtons: F64 = 0.0, releases: Int = 0 }

pub type Trace { pub readonly samples: List<Sample> = [], steps: Int = 0 }

pub fn Trace.new() -> Trace { Trace {} }

// Adds one step of work.
pub fn Trace.extend(edit self, hold: Hold) {
  if @steps % steps_per_sample == 0 { @add_sample() }
  @steps += 1
  edit sample = @samples[@samples.size - 1]
  sample.newtons = max(sample.newtons, hold.newtons)
  sample.releases += hold.releases

  // A flat stretch sets this removal apart from the next.
  if hold.loops == 0 {
    for _ in 0..4 { @add_sample() }
  }
}

fn Trace.add_sample(edit self) {
  @samples.push(Sample {})
  if @samples.size > trace_length { _ = @samples.remove(0) }
}
