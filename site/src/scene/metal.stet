// The color of solid bismuth: glowing where it has only just frozen, silver while it's in the pot,
// and any color of the rainbow once the air has reached it.
import shading { Rgb, Vec2, exp, noise, saturate, sin, smoothstep, rgb }
import ../rules/oxide { film, remaining_heat }
import ./light { ember, film_color, toward_lamp }

// `heat_lost` is the pot's clock, which stops for a cluster when it's lifted. `exposure` then runs
// from 0 to 1, as `melting` does if it's put back in the pot. `preview` is how strongly a cluster
// in the pot hints at the colors that a lift would give it. `time` is in seconds.
pub data Skin { heat_lost: F32, exposure: F32 = 0, preview: F32 = 0, melting: F32 = 0, time: F32 }

// A point on a crystal. `slope` is the way that it leans on the canvas, and `place` is where it is
// in the cluster, in cells.
pub data Spot { place: Vec2, slope: Vec2, frozen_at: F32 }

pub fn Skin.color_of(self, spot: Spot) -> Rgb {
  heat = remaining_heat(spot.frozen_at, @heat_lost)

  // Light's path through a film depends on its angle, so each side of a terrace has its own hue.
  slant = 1
    + 0.1 * spot.slope.x
    - 0.1 * spot.slope.length_squared()
    + 0.05 * (noise(spot.place * 0.05) - 0.5)
  tint = film_color(film(heat, @exposure) * slant).mix(film_color(film(heat, 1) * slant), @preview)

  // The brightest reflections burn through the film's color to white.
  light = @reflection(spot)
  gleam = exp(-(spot.slope - toward_lamp * 0.5).length_squared() * 9)
  lit = tint * light + (tint + 0.3) * (gleam * light.g * 0.9 + smoothstep(0.9, 2.6, light.g) * 0.5)

  glow = max(heat.powi(28) * saturate(1 - @exposure * 6), min(@melting * 2, 0.8))
  lit * (1 - glow).powi(3) + ember * (glow + 1.6 * glow.powi(6))
}

// A melting cluster loses its highest terraces first.
pub fn Skin.has_melted(self, level: F32) -> Bool { @melting > 0.2 + 0.8 * exp(-level / 50) }

// Flat metal mirrors a different part of the room at each point, which gives it broad bands of
// light. The room is warm toward the lamp, and cool away from it.
fn Skin.reflection(self, spot: Spot) -> Rgb {
  facing_lamp = spot.slope.dot(toward_lamp)
  phase = spot.place.dot(toward_lamp) * 0.075 + facing_lamp * 5 + spot.slope.x * 7 + @time * 0.45
  band = smoothstep(-0.7, 1.2, sin(phase) + 0.35 * sin(phase * 2.7))
  room = rgb(0.8, 0.92, 1.2).mix(rgb(1.1, 1, 0.9), saturate(0.3 + facing_lamp * 1.5 + band * 0.4))
  streak = smoothstep(0.88, 1, sin(phase * 0.8 + 1))
  room * exp(facing_lamp * 1.1) * (0.24 + 0.62 * band + 0.7 * streak)
}
