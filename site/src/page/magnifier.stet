// The magnifier, its gauges, and a count of what's in the tank.
import browser
import ../readout { Readout, sand_milliliters, water_milliliters }
import ./screen
import ./session

pub view Magnifier() {
  live readout = Readout.at(session.experiment.probe, session.experiment.state.world.ground)
  live scale = max(max(@readout.pressure, @readout.weight), 1)
  live sand = sand_milliliters(session.experiment.state.world.ground)
  live water = water_milliliters(session.experiment.state.world.ground)

  <aside class="magnifier" class.liquid={@readout.is_liquid}>
    <canvas
      id="lens"
      role="img"
      aria-label="The grains under the magnifier."
      on.mount={screen.draw_lens_on(element)}
    ></canvas>
    <h2>{@readout.title}</h2>
    <dl class="gauges">
      <Gauge label="Water pressure" pascals={@readout.pressure} scale={@scale}/>
      <Gauge label="Weight above" pascals={@readout.weight} scale={@scale}/>
    </dl>
    <p>
      "Red lines show grains pressing on grains. When the water pressure matches the weight above, they let go."
    </p>
    <dl class="totals">
      <div><dt>"All the sand"</dt><dd>"{@sand.with_commas()} mL"</dd></div>
      <div><dt>"All the water"</dt><dd>"{@water.with_commas()} mL"</dd></div>
    </dl>
  </aside>
}

view Gauge(label: Str, pascals: Int, scale: Int) {
  <div style.background-size="{pascals * 100 / scale}% 0.45rem, 100% 0.45rem">
    <dt>{label}</dt>
    <dd>"{pascals.with_commas()} Pa"</dd>
  </div>
}
