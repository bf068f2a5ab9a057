// The colors of the soil, of the water in its pores, and of the water that stands on it.
import shading { Rgb, Rgba, Vec2, abs, exp, mix, modulo, noise, sin, smoothstep, srgb, vec2 }
import ./section { Patch, Section }
import ./shapes { Look }

pub const loose_sand = srgb(0xf0cf8a)
pub const packed_sand = srgb(0xb9824a)
const dyed_sand = srgb(0x6e3324)
pub const clay = srgb(0xa5573f)
const gravel = srgb(0xa9b0b8)
const turf = srgb(0x6fae45)
pub const shallow_water = srgb(0x58c4e6)
pub const deep_water = srgb(0x1767a8)
pub const squeezed_water = srgb(0x1763c0)
pub const quick_water = srgb(0x1cc2e4)
pub const foam = srgb(0xe4fbff)

// The color of the grains themselves. Every fourth row of sand is dyed, to show how it moves.
pub fn grain_color(patch: Patch, spot: Vec2) -> Rgb {
  dye = smoothstep(0.3, 0.12, abs(modulo(min(spot.y, 24), 4) - 2))
  sand = packed_sand.mix(loose_sand, patch.looseness).mix(dyed_sand, dye * 0.7)
  sand.mix(gravel, smoothstep(0.4, 0.6, patch.gravel)) * mix(1, 0.72, patch.wetness)
}

// What shows between the grains.
fn pore_color(patch: Patch, spot: Vec2, look: Look) -> Rgb {
  shadow = grain_color(patch, spot) * (0.35 + 0.4 * noise(spot * 4.3)) * (1 - patch.gravel * 0.7)

  // The water glows as it takes the weight, with a brighter line at each quarter of the way.
  contour = smoothstep(0.03, 0, abs(modulo(patch.strain + 0.125, 0.25) - 0.125))
  shadow
    .mix(deep_water * 0.45, patch.wetness * 0.4)
    .mix(squeezed_water.mix(quick_water, contour * 0.35), smoothstep(0.06, 0.75, patch.strain))
    .mix(marbled(eddies(spot, look.time)), patch.liquid)
}

fn marbled(eddy: F32) -> Rgb {
  (quick_water * (0.55 + 0.7 * eddy)).mix(foam, smoothstep(0.55, 1, sin(eddy * 30)) * 0.17)
}

// Liquid sand swirls along the contours of this.
pub fn eddies(spot: Vec2, time: F32) -> F32 {
  noise(spot.rotate(vec2(0.13, 0.08)) + vec2(0.1, -0.15) * time)
}

fn clay_color(patch: Patch, spot: Vec2, depth: F32) -> Rgb {
  streaks = noise(spot * vec2(0.13, 3.2)) * 0.3 + noise(spot * vec2(1.3, 5)) * 0.12
  grass = smoothstep(0.75, 0.55, depth + noise(vec2(spot.x * 2.5, 0)) * 0.3 - 0.15)
  (clay * (0.85 + streaks - patch.wetness * 0.3)).mix(turf * (1 - depth * 0.8), grass)
}

// The soil and the pond at a point, as a premultiplied color.
pub fn color_at(section: Section, at: Vec2, look: Look) -> Rgba? {
  surface = section.surface(at.x)
  pond = pond_color(at, surface, section.water_level(at.x), look)
  if at.y > surface + look.pixel or surface < 0.01 { return pond }

  // The noise roughens the borders between soils, which would otherwise show the cells' corners.
  spot = section.spot_at(vec2(at.x, min(at.y, surface - 0.001)))
  patch = section.patch_at(spot + (vec2(noise(spot * 1.1), noise(spot * 0.9 + 31)) - 0.5) * 0.5)
  rush = if patch.gravel > 0.5 { upwelling(section, spot, look.time) } else { 0 }
  color = pore_color(patch, spot, look)
    .mix(shallow_water.mix(foam, rush * rush), rush)
    .mix(clay_color(patch, spot, surface - at.y), smoothstep(0.42, 0.58, patch.clay))
  pond.mix(color.opaque(), look.cover(at.y - surface))
}

// Water races up a drain while there's pressure in the sand on either side of it.
fn upwelling(section: Section, spot: Vec2, time: F32) -> F32 {
  left = section.patch_at(vec2(spot.x - 6, spot.y * 0.7))
  right = section.patch_at(vec2(spot.x + 6, spot.y * 0.7))
  streaks = noise(vec2(spot.x * 2, spot.y * 0.5 - time * 7))
  smoothstep(0.03, 0.3, left.strain + right.strain) * smoothstep(0.1, 0.9, streaks)
}

fn pond_color(at: Vec2, bed: F32, level: F32, look: Look) -> Rgba {
  depth = max(level - at.y, 0)
  beams = noise(vec2(at.x * 0.5 + depth * 0.2, look.time * 0.5)) * 0.25
  body = deep_water.mix(shallow_water, exp(-depth * 0.4) * 0.7 + beams * exp(-depth * 0.1))
  alpha = look.cover(at.y - level) * smoothstep(0.02, 0.15, level - bed) * 0.82
  body.mix(foam, look.cover(depth - 0.12) * 0.8).opaque() * alpha
}
