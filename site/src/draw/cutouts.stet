// The models, each of which is cut out of a quad. A shape's points are in centimeters from midway
// between its feet, and its colors are premultiplied.
import gpu
import graphics { RenderPass }
import shading {
  Quad, Rgb, Rgba, Vec2, abs, direction, floor, fract, modulo, noise, random, rgba, sin, smoothstep,
  srgb, transparent, vec2,
}
import ../experiment { Experiment }
import ../models { Kind, Pose }
import ./section { Section }
import ./shapes { Look, box }

const paints: [Rgb; 4] = [srgb(0xa9d3d9), srgb(0xe98d7a), srgb(0xf2b45a), srgb(0xf6e7c8)]
const tiles = srgb(0xc23b2e)
const trim = srgb(0xfffaf0)
const timber = srgb(0x6b4226)
const lamplight = srgb(0xffd95e)
const unlit = srgb(0x22303f)
const leaves = srgb(0x58a843)
const plastic = srgb(0xff6f1f)
const mud = srgb(0x4a2f22)
const flood = srgb(0x2a8fc7)

// A building's lights go out once it's wrecked. A preview shows what a press would add, and a ghost
// is a chalk outline of where a model ended up last time.
type Style = lit | dark | preview | ghost

data Cutout { kind: Kind, pose: Pose, style: Style, size: Vec2, paint: Rgb }

fn Cutout.new(kind: Kind, pose: Pose, style: Style) -> Cutout {
  paint = paints[(pose.at.x / 8).to_int_clamped(0, 99) % paints.size]
  Cutout { kind, pose, style, size: vec2(kind.width, kind.height), paint }
}

pub fn draw(edit pass: RenderPass, experiment: Experiment, section: Section, look: Look) {
  pass.draw_quads(
    gpu.Buffer.of(cutouts_in(experiment)),
    :premultiplied,
    cutout => cutout.quad(),
    (pixel, cutout) => cutout.color_at(pixel.position_2d(), section, look),
  )
}

fn cutouts_in(experiment: Experiment) -> List<Cutout> {
  (world, profile) = (experiment.state.world, experiment.state.world.ground.profile)
  var cutouts = world.models.map(model => {
    // Trees and towers whip a little as the table sways.
    pose = model.pose(profile)
    whip = world.shaking.sway() * 0.007 * (model.kind.height / model.kind.width).powi(2)
    Cutout(
      model.kind,
      Pose { ..pose, tilt: pose.tilt - whip },
      if model.is_wrecked { :dark } else { :lit },
    )
  })

  for (kind, pose) in experiment.ghosts { cutouts.push(Cutout(kind, pose, :ghost)) }
  if experiment.tool is :model(kind)
      and experiment.hand is some(hand)
      and world.placed(kind, hand.at) is some(model) {
    cutouts.push(Cutout(kind, model.pose(profile), :preview))
  }

  cutouts
}

fn Cutout.quad(self) -> Quad {
  middle = vec2(0, if @kind == :pipe { 0 } else { @size.y / 2 })
  Quad.rectangle(@pose.at + middle.rotate(direction(@pose.tilt)), @size + 5, @pose.tilt)
}

// What's under the ground or under water still shows, but dimly.
fn Cutout.color_at(self, point: Vec2, section: Section, look: Look) -> Rgba {
  at = (point - @pose.at).rotate(direction(-@pose.tilt))
  if @style == :ghost { return trim.opaque() * @outline(at, look) }
  color = match @kind {
    :house => @house(at, look)
    :tower => @tower(at, look)
    :tree => tree(at, look)
    :pipe => pipe(at, look)
  }

  if @style == :preview { return color * 0.5 }
  if @kind == :pipe { return color }
  tinted = color * rgba(0.2, 0.45, 0.6, 0.6) + flood.opaque() * (color.a * 0.4)
  drowned = color.mix(tinted, look.cover(point.y - section.water_level(point.x)))
  buried = color.mix(mud.opaque() * color.a, 0.68)
  drowned.mix(buried, look.cover(point.y - section.surface(point.x)))
}

fn Cutout.outline(self, at: Vec2, look: Look) -> F32 {
  outside = match @kind {
    :house => max(box(at - vec2(0, 5), 5.5, 5), gable(at))
    :tower => box(at - vec2(0, 8.6), 5, 9)
    :pipe => at.length() - 2.8
    :tree => return 0
  }

  dashes = smoothstep(-0.6, -0.2, sin((abs(at.x) - at.y) * 4))
  look.cover(abs(outside) - 0.1) * dashes * 0.6
}

fn gable(at: Vec2) -> F32 { (abs(at.x) * 0.64 + at.y - 10) * 0.84 }

fn Cutout.house(self, at: Vec2, look: Look) -> Rgba {
  boards = 0.92 + 0.08 * fract(at.y * 1.4) - smoothstep(4.8, 6, at.y) * 0.35
  roof = max(gable(at), 5.8 - at.y)
  courses = 0.7 + 0.3 * fract(-at.y * 1.3) - at.x * 0.025
  window = vec2(abs(at.x) - 3.3, at.y - 3.2)
  bars = min(abs(window.x), abs(window.y)) - 0.07
  transparent
    .mix((tiles * 0.45).opaque(), look.cover(box(at - vec2(3.2, 8.6), 0.6, 1.3)))
    .mix((@paint * boards).opaque(), look.cover(box(at - vec2(0, 2.8), 5.5, 3.2)))
    .mix((tiles * courses).opaque(), look.cover(roof))
    .mix(trim.opaque(), look.cover(min(box(window, 1.2, 1.3), box(at - vec2(0, 2), 1.2, 2))))
    .mix(@window_color(0).opaque(), look.cover(max(box(window, 0.95, 1.05), -bars)))
    .mix(timber.opaque(), look.cover(box(at - vec2(0, 1.85), 0.92, 1.85)))
}

fn Cutout.tower(self, at: Vec2, look: Look) -> Rgba {
  bay = vec2(floor(at.x / 3 + 1.5), floor(at.y / 3.4))
  window = vec2(modulo(at.x + 1.5, 3) - 1.5, modulo(at.y, 3.4) - 1.9)
  front = box(at - vec2(0, 8.5), 4.4, 8.5)
  room = random((bay.x + bay.y * 3).to_int_clamped(0, 99))
  wall = @paint * (0.9 - at.x * 0.025 - smoothstep(0.3, 0.1, modulo(at.y, 3.4)) * 0.15)
  transparent
    .mix((@paint * 0.5).opaque(), look.cover(box(at - vec2(-2, 18), 1.5, 1)))
    .mix((trim * 0.6).opaque(), look.cover(box(at - vec2(2.8, 19), 0.07, 2)))
    .mix(wall.opaque(), look.cover(box(at - vec2(0, 8.4), 5, 8.8)))
    .mix(trim.opaque(), look.cover(box(at - vec2(0, 17.4), 5.4, 0.3)))
    .mix(timber.opaque(), look.cover(max(box(window, 1, 1.05), front)))
    .mix(@window_color(room).opaque(), look.cover(max(box(window, 0.82, 0.87), front)))
}

// `room` is a random number from 0.0 to 1.0, since not everyone is at home.
fn Cutout.window_color(self, room: F32) -> Rgb {
  if @style != :dark and room < 0.75 { lamplight } else { unlit }
}

fn tree(at: Vec2, look: Look) -> Rgba {
  sides = (vec2(abs(at.x), at.y) - vec2(1.5, 5)).length() - 1.8
  crown = min(sides, (at - vec2(0, 6.8)).length() - 2.2) + (noise(at * 1.6) - 0.5) * 0.5
  light = 0.25 + (at.y - 3) * 0.12 - at.x * 0.05 + noise(at * 1.9) * 0.35
  transparent
    .mix(timber.opaque(), look.cover(box(at - vec2(0, 2), 0.5 - at.y * 0.04, 2.5)))
    .mix((leaves * light).opaque(), look.cover(crown))
}

// A pipe is seen from its end, so the light falls on the inside of its lower wall.
fn pipe(at: Vec2, look: Look) -> Rgba {
  radius = at.length()
  bore = plastic * (0.015 + 0.2 * smoothstep(1.3, 2.9, (at - vec2(-0.4, 0.7)).length()))
  transparent
    .mix((plastic * 0.15).opaque(), look.cover(radius - 2.95))
    .mix((plastic * (0.85 + at.y * 0.08)).opaque(), look.cover(radius - 2.8))
    .mix(bore.opaque(), look.cover(radius - 2.1))
}
