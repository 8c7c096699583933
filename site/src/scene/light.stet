// The lamp that lights everything, and the colors that an oxide film makes of its light.
import shading { Rgb, Vec2, rgb, saturate, smoothstep, vec2 }

// The lamp is above the picture's top left corner.
pub const toward_lamp: Vec2 = vec2(-0.6, -0.8)

pub const ember: Rgb = rgb(1, 0.24, 0.035)

// Light from the top of the film interferes with light from the metal beneath, so a film passes
// through these colors in turn as it thickens.
pub table Tint | color: Rgb {
  silver       | rgb(0.62, 0.62, 0.66)
  straw        | rgb(0.85, 0.66, 0.3)
  amber        | rgb(0.9, 0.36, 0.04)
  purple       | rgb(0.46, 0.04, 0.5)
  blue         | rgb(0.03, 0.12, 0.85)
  turquoise    | rgb(0.02, 0.5, 0.66)
  gold         | rgb(1.15, 0.68, 0.06)
  rose         | rgb(0.95, 0.1, 0.36)
  violet       | rgb(0.26, 0.12, 0.88)
  azure        | rgb(0.02, 0.45, 0.85)
  green        | rgb(0.03, 0.72, 0.3)
  lime         | rgb(0.75, 0.85, 0.1)
}

const tint_count = 12
const tint_colors: List<Rgb> = Tint.all.map(tint => tint.color)

// A thickness runs from 0, which is bare metal, to 1.
pub fn film_color(thickness: F32) -> Rgb {
  place = saturate(thickness) * (tint_count - 1)
  thinner = place.to_int_clamped(0, tint_count - 2)
  (from, to) = (tint_colors[thinner], tint_colors[thinner + 1])

  // Blending the square roots keeps the colors in between from washing out.
  root =
    from.map(it => it.sqrt()).mix(to.map(it => it.sqrt()), smoothstep(0, 1, place - F32(thinner)))
  root * root
}
