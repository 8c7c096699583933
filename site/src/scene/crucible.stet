// The crucible on its bench, and the melt inside it, seen from above. Distances are in cells.
import shading {
  Rgb, Vec2, abs, cos, direction, exp, gray, mix, noise, rgb, saturate, sin, smoothstep, vec2,
}
import ../rules/territory { pot_radius }
import ./layout { crucible_radius }
import ./light { ember, film_color, toward_lamp }
import ./ripples { Ripples }

const mouth_radius = 173

// `fullness` and `flame` run from 0 to 1, and `pixel` is the width of one pixel.
pub data Crucible { fullness: F32, flame: F32, time: F32, pixel: F32, ripples: Ripples }

pub fn Crucible.color_at(self, at: Vec2) -> Rgb {
  distance = at.length()

  // The wall slopes, so the shore draws in as metal is taken out.
  shore = pot_radius + mix(-7, 10, @fullness)
  if distance < shore - @pixel { return @melt(at, shore) }
  if distance > crucible_radius { return @bench(at) }

  @bench(at)
    .mix(@lip(at), saturate((crucible_radius - distance) / @pixel))
    .mix(@wall(at, shore), saturate((mouth_radius - distance) / @pixel))
    .mix(@melt(at, shore), saturate((shore - distance) / @pixel))
}

// Dark slate, lit by the ring of flames under the crucible.
fn Crucible.bench(self, at: Vec2) -> Rgb {
  beyond = max(at.length() - crucible_radius, 0)
  grain = 0.7 + 0.35 * noise(at * vec2(0.02, 0.09)) + 0.25 * noise(at * 0.9)
  shadow = smoothstep(-14, 26, (at + toward_lamp * 14).length() - crucible_radius)

  outward = at.normalize_or_zero()
  flicker = noise(outward * 9 + vec2(@time * 1.9, -@time * 1.3))
  jet = 0.6 + 0.4 * cos(at.y.atan2(at.x) * 56)
  tongues = exp(-beyond / (0.6 + @flame * jet * (1.5 + 4 * flicker)))
  glow = exp(-beyond / 24) * grain * 0.11 + tongues * 1.5
  rgb(0.012, 0.013, 0.019) * grain * (0.3 + 0.7 * shadow) + ember * glow * (0.08 + @flame)
}

// Cast iron, with a rounded top.
fn Crucible.lip(self, at: Vec2) -> Rgb {
  across = (at.length() - mouth_radius) / (crucible_radius - mouth_radius) * 2 - 1
  tilt = at.normalize_or_zero().dot(toward_lamp) * across
  pits = 0.65 + 0.4 * noise(at * 1.1) + 0.3 * noise(at * 0.17)
  gleam = exp(-(tilt - 0.45).powi(2) * 22) * 0.1
  iron =
    rgb(0.9, 0.9, 1) * (0.026 + 0.022 * tilt + gleam) * pits * (1 - 0.7 * saturate(across.powi(6)))
  iron + ember * (smoothstep(0.5, 1.1, across) * @flame * 0.14)
}

// Each level that the melt has stood at has left a line of oxide.
fn Crucible.wall(self, at: Vec2, shore: F32) -> Rgb {
  distance = at.length()
  lit = 0.5 - 0.4 * at.normalize_or_zero().dot(toward_lamp)
  tide = noise(vec2(distance * 0.7 + noise(at * 0.05) * 1.5, 0))
  film_color(0.1 + tide * 0.45).mix(gray(0.3), 0.4) * lit * 0.13
    + ember * (exp(min(shore - distance, 0) * 0.8) * (0.1 + 0.5 * @flame))
}

// Liquid metal is a mirror, so what shows is the dim room and its lamp, bent by the swell.
fn Crucible.melt(self, at: Vec2, shore: F32) -> Rgb {
  inset = shore - at.length()
  meniscus = at.normalize_or_zero() * exp(-max(inset, 0) / 3.5) * -1.6
  ripple = @ripples.slope_at(at)
  mirrored =
    room(at / pot_radius + @swell(at) + meniscus + ripple) + max(ripple.dot(toward_lamp), 0) * 0.12

  skin = @skin(at)
  cover = smoothstep(0.56, 0.95, skin + 0.5 * exp(-inset / 22))
  oxide = film_color(cover * (0.28 + skin * 0.42))
  mirrored * oxide * 1.5 + oxide * cover * 0.035 + ember * exp(-inset / 9) * 0.12 * @flame
}

// The slope of the slow waves that the flames stir up.
fn Crucible.swell(self, at: Vec2) -> Vec2 {
  var slope = Vec2.zero()
  for k in 0..5 {
    heading = direction(F32(k) * 2.4)
    phase = at.dot(heading) * (0.03 + F32(k) * 0.013) + @time * (0.5 + F32(k) * 0.17)
    slope += heading * sin(phase + slope.x)
  }

  slope * (0.022 + 0.014 * @flame)
}

// Streaks of oxide that turn slowly with the melt, from 0 to 1.
fn Crucible.skin(self, at: Vec2) -> F32 {
  carried = at.rotate(direction(@time * 0.015 + at.length() * 0.017)) * 0.016
  warp = vec2(noise(carried * 1.3 + @time * 0.03), noise(carried * 1.3 + 9 - @time * 0.02)) * 1.8
  0.62 * noise(carried + warp)
    + 0.27 * noise((carried + warp) * 3.1)
    + 0.11 * noise((carried + warp) * 9)
}

fn room(ray: Vec2) -> Rgb {
  from_lamp = (ray - toward_lamp * 0.75).length()
  lamp = smoothstep(0.2, 0.12, from_lamp) * 0.2 + exp(-from_lamp * 3) * 0.26

  // The dark hood over the hearth has a bright rim, which is what makes the melt look like chrome.
  from_hood = (ray - toward_lamp * 0.35).length() - 0.98
  beyond_hood = smoothstep(-0.02, 0.02, from_hood) * exp(-abs(from_hood) * 7) * 0.13
  rgb(0.009, 0.012, 0.022) + rgb(0.85, 0.9, 1) * lamp + rgb(0.6, 0.72, 1) * beyond_hood
}
