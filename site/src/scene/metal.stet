// The color of solid bismuth: silver in the pot, and glowing where it has only just frozen.
import shading { Rgb, Vec2, exp, noise, sin }
import ./light { ember, film_color, toward_lamp }

// `heat_lost` is the pot's clock, and `time` is in seconds.
pub data Skin { heat_lost: F32, time: F32 }

// A point on a crystal. `slope` is the way that it leans on the canvas, and `place` is where it is
// in the cluster, in cells.
pub data Spot { place: Vec2, slope: Vec2, frozen_at: F32 }

pub fn Skin.color_of(self, spot: Spot) -> Rgb {
  age = max(@heat_lost - spot.frozen_at, 0)
  facing_lamp = spot.slope.dot(toward_lamp)

  // Flat metal mirrors a different part of the room at each point, which gives it broad bands of
  // light.
  band = sin(spot.place.dot(toward_lamp) * 0.05 + facing_lamp * 4 + spot.slope.x * 5 + @time * 0.4)
  brightness =
    exp(facing_lamp * 1.25) * (0.56 + 0.2 * band) * (0.93 + 0.14 * noise(spot.place * 0.2))
  gleam = exp(-(spot.slope - toward_lamp * 0.62).length_squared() * 9)

  tint = film_color(0)
  glow = exp(-age / 700)
  (tint * brightness + (tint + 0.5) * gleam * 0.5) * (1 - 0.85 * glow)
    + ember * (glow + 2 * glow.powi(6))
}
