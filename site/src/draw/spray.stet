// Drops and grains in the air. They have no state, since the time alone says where each one is, and
// what they stand for has already been moved from one cell to another.
import gpu
import graphics { RenderPass }
import shading { Quad, Rgba, Vec2, smoothstep }

pub data Drop { at: Vec2, velocity: Vec2, radius: F32, color: Rgba }

pub fn draw(edit pass: RenderPass, drops: [Drop]) {
  pass.draw_quads(
    gpu.Buffer.of(drops),
    :alpha,
    drop => Quad.stroke(drop.at - drop.velocity * 0.015, drop.at, drop.radius),
    (pixel, drop) => {
      drop.color.rgb().with_alpha(drop.color.a * smoothstep(0.5, 0.3, (pixel.uv - 0.5).length()))
    },
  )
}
