// The last passes of a frame, which make bright things glow and bring the light into the screen's
// range.
import graphics { Fragment, Frame, Texture }
import shading { Rgb, Vec2, black, exp, fract, smoothstep, tanh, transparent, vec2 }

// The glow is worked out in a picture that's this many times smaller each way.
const shrink = 4

pub fn develop(take frame: Frame, scene: Texture) {
  glow = glow_of(edit frame, scene)
  frame.render_to_screen(black, (edit pass) => {
    pass.fill(pixel => {
      light = scene.sample(pixel.uv).rgb() + glow.sample(pixel.uv).rgb() * 0.3
      light.map(amount => tanh(min(amount, 8))) + grain(pixel)
    })
  })
}

fn glow_of(edit frame: Frame, scene: Texture) -> Texture {
  (width, height) = (frame.width.ceil_div(shrink), frame.height.ceil_div(shrink))
  texel = vec2(1 / F32(width), 1 / F32(height))
  var glow = frame.render_to_texture(width, height, transparent, (edit pass) => {
    pass.fill(pixel => highlights(scene, pixel.uv, texel))
  })

  for stride in [vec2(texel.x, 0), vec2(0, texel.y)] {
    sharper = glow
    glow = frame.render_to_texture(width, height, transparent, (edit pass) => {
      pass.fill(pixel => blur(sharper, pixel.uv, stride))
    })
  }

  glow
}

fn highlights(scene: Texture, uv: Vec2, texel: Vec2) -> Rgb {
  var sum = black
  for quarter in 0..4 {
    color = scene.sample(uv + (vec2(F32(quarter % 2), F32(quarter / 2)) - 0.5) * texel / 2).rgb()
    sum += color * smoothstep(0.7, 2, max(color.r, max(color.g, color.b)))
  }

  sum / 4
}

fn blur(picture: Texture, uv: Vec2, stride: Vec2) -> Rgb {
  var sum = black
  var weights: F32 = 0
  for offset in -7..=7 {
    weight = exp(-F32(offset * offset) / 16)
    sum += picture.sample(uv + stride * F32(offset)).rgb() * weight
    weights += weight
  }

  sum / weights
}

// A little grain hides the bands in dark gradients.
fn grain(pixel: Fragment) -> F32 {
  fract(52.98 * fract(pixel.x * 0.0671 + pixel.y * 0.00584)) * 0.0007
}
