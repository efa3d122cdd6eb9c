// A trace of the strain on the wool, with a tick underneath wherever hooks let go.
import ./rules/trace { Sample, trace_length }

const left = 28.0
const right = 326.0
const baseline = 82.0
const plot_height = 76.0

fn x_of(index: Int) -> F64 {
  (left + (right - left) * F64(index) / F64(trace_length - 1)).round_to(1)
}

fn y_of(newtons: F64, most: F64) -> F64 { (baseline - plot_height * newtons / most).round_to(1) }

// The scale ends at a whole number of newtons.
fn top_of_scale(trace: [Sample]) -> F64 {
  var most = 2.0
  for sample in trace { most = max(most, sample.newtons.ceil()) }
  most
}

fn outline(trace: [Sample]) -> Text {
  most = top_of_scale(trace)
  var points = "{left},{baseline}"
  for index, sample in trace { points.add(" {x_of(index)},{y_of(sample.newtons, most)}") }
  "{points} {x_of(max(trace.size - 1, 0))},{baseline}"
}

expect outline([]) == "28,82 28,82"
expect outline([Sample { newtons: 1.0 }, Sample { newtons: 0.5 }]) == "28,82 28,44 30.5,63 30.5,82"
expect outline([Sample { newtons: 1.0 }, Sample { newtons: 4.0 }]) == "28,82 28,63 30.5,6 30.5,82"

pub view StrainChart(trace: [Sample]) {
  most = top_of_scale(trace)

  <figure class="strain">
    <figcaption>
      <strong>"Strain on the wool"</strong>
      <small><span class="tick"></span>"hooks letting go"</small>
    </figcaption>
    <svg
      viewBox="0 0 328 104"
      role="img"
      aria-label="The strain over the last four seconds of tugging"
    >
      for i, level in [0.0, most / 2.0, most] key i {
        y = y_of(level, most)
        <line class="grid" x1={left} x2={right} y1={y} y2={y}/>
        <text x={left - 5.0} y={y + 3.5} text-anchor="end">"{level} N"</text>
      }
      if trace.is_empty() {
        <text x={(left + right) / 2.0} y="67" text-anchor="middle">
          "Tug at a burr to start the trace."
        </text>
      }
      <polygon class="load" points={outline(trace)}/>
      for index, sample in trace key index {
        if sample.releases == 0 { continue }
        length = 2.0 + 3.0 * F64(min(sample.releases, 6))
        <line
          class="release"
          x1={x_of(index)}
          x2={x_of(index)}
          y1={baseline + 2.0}
          y2={baseline + 2.0 + length}
        />
      }
    </svg>
  </figure>
}
