import shading { Vec3, vec3 }
import ./light { Tint }

fn hue(color: Rgb) -> Vec3 { vec3(color.r, color.g, color.b).normalize_or_zero() }

// The nearest tint to a flat tread, if the pot lost `age` between its freezing and its lift.
fn tint_after(age: F32, exposure: F32) -> Tint? {
  skin = Skin { heat_lost: 200_000, exposure, time: 0 }
  spot = Spot { place: Vec2.zero(), slope: Vec2.zero(), frozen_at: 200_000 - age }
  seen = hue(skin.color_of(spot))
  Tint.all.min_by(tint => ((hue(tint.color) - seen).length() * 1000).to_int_clamped())
}

test tint_after {
  2_900, 1   => some(:green)
  11_000, 1  => some(:violet)
  17_000, 1  => some(:rose)
  25_000, 1  => some(:gold)
  57_000, 1  => some(:blue)
  92_000, 1  => some(:purple)
  180_000, 1 => some(:amber)
  17_000, 0  => some(:silver)
  180_000, 0 => some(:silver)
}
