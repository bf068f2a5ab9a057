// The classroom, the shaking table and the glass tank.
import shading { Rgb, Rgba, Vec2, abs, modulo, noise, rgb, sin, smoothstep, srgb, vec2, white }
import ../ground/profile { tank_height, tank_width }
import ./shapes { Look, box }

const slate = srgb(0x1d3330)
pub const chalk = srgb(0xdfeee6)
pub const oak = srgb(0x9a6538)
pub const steel = srgb(0x8d9aa3)
const table_paint = srgb(0xc9452f)

const bench_top: F32 = -6

// All that's behind the tank, when the table has slid `sway` centimeters to the right.
pub fn backdrop(at: Vec2, sway: F32, look: Look) -> Rgb {
  if at.y < bench_top { return bench(at) }
  on_table = at - vec2(sway + tank_width / 2, 0)
  pane = box(on_table - vec2(0, tank_height / 2), tank_width / 2, tank_height / 2)
  board = chalkboard(at) * (0.6 + 0.4 * smoothstep(-0.5, 3, abs(pane)))
  behind_glass = board * 1.2 + rgb(0.012, 0.035, 0.05) * smoothstep(60, 15, at.y)

  // A roller moves half as far as the table that rides on it.
  roller = vec2(modulo(at.x - sway / 2, 24) - 12, at.y - bench_top - 1.5)
  spoke = look.cover(abs(roller.x - roller.y * sway / 3) - 0.12)
  plate = box(on_table + vec2(0, 1.9), tank_width / 2 + 3, 1.1, rounding: 0.4)
  board
    .mix(behind_glass, look.cover(pane))
    .mix(steel * (0.55 + roller.y * 0.22 - spoke * 0.25), look.cover(roller.length() - 1.5))
    .mix(table_paint * (0.55 + 0.45 * smoothstep(-3.2, -1, at.y)), look.cover(plate))
}

fn chalkboard(at: Vec2) -> Rgb {
  wiped = noise(vec2(at.x * 0.05, at.y * 0.22 + sin(at.x * 0.09) * 1.3)) * noise(at * 0.06 + 7)
  lamp = smoothstep(110, 0, (at - vec2(60, 48)).length())
  (slate + chalk * wiped * (0.012 + noise(at * 5) * 0.008)) * (0.45 + lamp * 0.7)
}

fn bench(at: Vec2) -> Rgb {
  streaks = noise(vec2(at.x * 0.06, at.y * 4 + sin(at.x * 0.11)))
  oak * (0.42 + streaks * 0.25 + smoothstep(bench_top - 0.7, bench_top, at.y) * 0.5)
}

// The tank's frame and its front pane, which has a ruler on it. The color is premultiplied.
pub fn glass(at: Vec2, look: Look) -> Rgba {
  outside = box(at - vec2(tank_width / 2, tank_height), tank_width / 2, tank_height)
  below_rim = look.cover(at.y - tank_height)
  frame = look.cover(abs(outside - 0.4) - 0.42) * look.cover(at.y - tank_height - 0.4)

  slant = at.x - at.y * 0.55
  glare = smoothstep(7, 2, abs(slant - 8)) * 0.012 + smoothstep(1.6, 0.8, abs(slant - 18)) * 0.01
  rim = look.cover(abs(at.y - tank_height + 0.1) - 0.08) * 0.2
  shine = (glare + rim + ruler(at, look) * 0.55) * look.cover(outside) * below_rim
  (white.opaque() * shine).mix((steel * (1.1 - outside * 0.8)).opaque(), frame)
}

fn ruler(at: Vec2, look: Look) -> F32 {
  every_one = box(vec2(at.x, modulo(at.y + 0.5, 1) - 0.5), 0.7, 0.04)
  every_five = box(vec2(at.x, modulo(at.y + 2.5, 5) - 2.5), 1.6, 0.07)
  look.cover(min(every_one, every_five))
}
