// The last passes of a frame, which make bright things glow and bring the light into the screen's
// range.
import graphics { Frame, Texture }
import shading { Rgb, black, direction, fract, smoothstep, sqrt, tanh, transparent, vec2 }

const glow_size = 256
const glow_samples = 32

// Turning by this much each time spreads samples evenly around a point.
const golden_angle = 2.4

pub fn develop(take frame: Frame, scene: Texture) {
  size = vec2(F32(frame.width), F32(frame.height))
  reach = vec2(0.022, 0.022) * min(size.x, size.y) / size
  glow = frame.render_to_texture(
    glow_size,
    glow_size,
    transparent,
    (edit pass) => pass.fill(pixel => {
      var sum = black
      for k in 0..glow_samples {
        offset = direction(F32(k) * golden_angle) * sqrt(F32(k) / glow_samples) * reach
        sum += highlights(pixel.sample(scene, pixel.uv + offset).rgb())
      }

      sum / glow_samples
    }),
  )

  frame.render_to_screen(black, (edit pass) => pass.fill(pixel => {
    light = pixel.sample(scene, pixel.uv).rgb() + pixel.sample(glow, pixel.uv).rgb() * 0.3

    // A little grain hides the bands in dark gradients.
    grain = fract(52.98 * fract(pixel.x * 0.0671 + pixel.y * 0.00584)) * 0.0007
    light.map(amount => tanh(min(amount, 8) * 1.1)) + grain
  }))
}

fn highlights(color: Rgb) -> Rgb {
  color * smoothstep(0.6, 1.6, max(color.r, max(color.g, color.b)))
}
