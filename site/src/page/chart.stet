// The share of the sand's weight that the water carried, over the course of one or two trials.
import ../trial { longest_trial_seconds, samples_per_second }

// The plot's size, in the units of its viewBox.
const plot_width = 180
const plot_height = 64

// Each trace has a trial's number and its samples. The second is dashed.
pub view Chart(traces: List<(Int, List<F32>)>, label: Str) {
  <figure class="chart">
    <figcaption>"Sand's weight carried by water"</figcaption>
    <svg viewBox="-32 -6 216 86" role="img" aria-label={label}>
      <rect width={plot_width} height={plot_height}/>
      <text x="-4" y="4" text-anchor="end">"100%"</text>
      <text x="-4" y={plot_height} text-anchor="end">"0"</text>
      <text x={plot_width} y="77" text-anchor="end">"{longest_trial_seconds} s"</text>
      for i, (number, strains) in traces key number {
        <g class="trace" class.earlier={i > 0}>
          <polyline points={points(strains)}/>
          <text x={i * 50} y="77">"Trial {number}"</text>
        </g>
      }
    </svg>
  </figure>
}

fn points(strains: [F32]) -> Text {
  var text = ""
  for sample, strain in strains {
    x = F32(sample * plot_width) / F32(longest_trial_seconds * samples_per_second)
    text.add("{x.to_fixed(1)},{((1 - strain) * F32(plot_height)).to_fixed(1)} ")
  }

  text
}
