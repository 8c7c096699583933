// The display cabinet: a walnut case of velvet niches, each with a lamp and a brass stand.
import shading {
  Quad, Rgb, Rgba, Vec2, abs, black, exp, mix, noise, rgb, saturate, smoothstep, vec2,
}
import ./layout { Area, ledge_top }

const lamplight: Rgb = rgb(1, 0.85, 0.68)
const velvet: Rgb = rgb(0.014, 0.018, 0.04)
const walnut: Rgb = rgb(0.05, 0.022, 0.011)
const brass: Rgb = rgb(0.5, 0.31, 0.09)

// The cloth that a specimen is held up against, with a pool of light in the middle of `area`.
pub fn backdrop(pixel: Vec2, area: Area) -> Rgb {
  pool = exp(-((pixel - area.center()) / area.shorter_side()).length_squared() * 5)
  velvet * (0.15 + pool * (0.85 + 0.2 * noise(pixel * 0.7)))
}

// `lamp` runs from 0 to 1, and comes up when the niche has something to show. Its stand's rod then
// extends to the canvas's row `mount`.
pub data NichePicture { area: Area, lamp: F32 = 0, mount: F32 = 0 }

pub fn NichePicture.quad(self) -> Quad { Quad.rectangle(@area.center(), @area.size + 1, 0) }

pub fn NichePicture.color_at(self, pixel: Vec2) -> Rgba {
  // These are in heights of the niche, from the middle of its top.
  at = (pixel - @area.at(0.5, 0)) / @area.size.y
  inset =
    min(@area.size.x / @area.size.y / 2 - abs(at.x) - 0.016, min(at.y - 0.014, ledge_top - at.y))

  inside = @back(at, pixel) * (0.3 + 0.7 * smoothstep(0, 0.07, inset))
  stand = @stand(at)
  @frame(at, pixel, inset)
    .mix(inside.mix(stand.rgb(), stand.a), saturate(inset * @area.size.y))
    .opaque()
}

fn NichePicture.back(self, at: Vec2, pixel: Vec2) -> Rgb {
  beam = smoothstep(0.22 + at.y * 0.55, at.y * 0.1, abs(at.x)) * exp(-at.y * 1.3)
  floor = smoothstep(0.085, 0.08, ledge_top - at.y)
  pool = floor * exp(-at.x * at.x * 9)
  bulb = exp(-((at - vec2(0, 0.014)) * vec2(14, 70)).length_squared())
  nap = 0.88 + 0.24 * noise(pixel * 0.7)
  velvet * nap * (0.4 + floor * 0.4)
    + lamplight * (beam * nap * 0.055 + pool * 0.045 + bulb * 3) * (0.08 + @lamp)
}

fn NichePicture.frame(self, at: Vec2, pixel: Vec2, inset: F32) -> Rgb {
  board = pixel / @area.size.y
  grain = noise(vec2(board.x * 2.5, board.y * 110 + noise(board * 3) * 7))
  bevel = exp(-abs(inset) * 170) * (0.5 + @lamp * exp(-at.x * at.x * 8) * 2.5)
  walnut * (0.55 + 0.55 * grain + bevel) * (1 - 0.6 * smoothstep(0.95, 1, at.y))
}

// A rod on a domed foot.
fn NichePicture.stand(self, at: Vec2) -> Rgba {
  rise = ledge_top - 0.03 - at.y
  tip = mix(0.75, (@mount - @area.top_left.y) / @area.size.y, @lamp)
  if rise < 0 or at.y < tip { return black.with_alpha(0) }

  half_width = 0.007 + 0.11 * exp(-rise * rise * 2600)
  shine = 0.22 + exp(-(at.x / half_width + 0.3).powi(2) * 7)
  (brass * shine * (0.12 + 0.55 * @lamp)).with_alpha(
    saturate((half_width - abs(at.x)) * @area.size.y + 0.5)
  )
}
