// What the teacher writes on the board while a person is at the tank.
import ./experiment { Experiment }
import ./tools { Tool }

pub fn commentary(experiment: Experiment) -> Str {
  latest = if is_preparing(experiment) { none } else { news(experiment) }
  latest else hint(experiment.tool)
}

// Someone who's getting the tank ready needs to know how their tool works, more than any news.
fn is_preparing(experiment: Experiment) -> Bool {
  if experiment.state.is_held() {
    experiment.tool != :thump
  } else {
    experiment.tool.alters() and not experiment.state.world.is_quaking()
  }
}

// The most pressing thing that there is to say about the tank.
fn news(experiment: Experiment) -> Str? {
  if experiment.state.is_held() {
    return "This tank is held still while you add drains or tamp. A thump, a shake or other building lets it go."
  }

  world = experiment.state.world
  if world.is_quaking() and experiment.was_made_to_wait and experiment.tool != :thump {
    return "Wait until the table stops. Only Thump works during a quake."
  }

  if world.volcanoes.any(volcano => volcano.is_gushing()) {
    return "The water has cracked the clay, and is carrying sand out with it. Sand volcanoes!"
  }

  if world.ground.liquid_percent() > 0 {
    return "In the pale blue swirls, the water carries all the weight. That sand is liquid."
  }

  if world.is_quaking() {
    return "Shaking settles loose grains closer together, and squeezes any water between them."
  }

  if experiment.can_rebuild() and not experiment.would_lose_work(:rebuild) {
    return "Press Rebuild to put everything back. Then add drains or tamp, and try the same shake."
  }

  none
}

table hint(tool: Tool) -> Str {
  :thump        => "Thump the sand and watch the pressure spread, or press Shake for an earthquake."
  :drain        => "Press to sink a shaft of gravel, which lets the squeezed water out. How few will do?"
  :tamp         => "Hold and drag to pack the sand tight, so that it has no room left to settle."
  :soil(_)      => "Drag above the ground to pour a layer up to your pointer, or inside it to swap the soil."
  :water        => "Hold above the ground to pour water, or inside it to soak the soil below."
  :dig          => "Drag to dig down to your pointer, or press a model to take it away."
  :model(:pipe) => "Press in the ground to bury a pipe. It's empty, so it's lighter than wet sand."
  :model(_)     => "Press to stand it on the ground, wherever there's room."
}
