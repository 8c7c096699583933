// A step starts to cool as soon as it freezes. When it meets the air, it grows a film of oxide for
// as long as it stays hot, so the heat that it has left decides its color.

// A step is down to half of its heat once the pot has lost this much more.
const half_heat = 27_000

// Even a cold step takes on a tinge of straw.
const thinnest_film = 0.06

// From 1, when a step has just frozen, down toward 0.
pub fn remaining_heat(frozen_at: F32, now: F32) -> F32 {
  half_heat / (half_heat + max(now - frozen_at, 0))
}

// The film's thickness, from 0 to 1. `exposure` runs from 0 to 1 as the cluster cools in the air.
// All films thicken together, and each stops when its own step's heat runs out.
pub fn film(heat: F32, exposure: F32) -> F32 {
  min(exposure, thinnest_film + heat * (1 - thinnest_film))
}

expect remaining_heat(500, 500) == 1
expect remaining_heat(500, 27_500) == 0.5
expect film(1, 0) == 0
expect film(0.9, 0.2) == film(0.5, 0.2)
expect film(0.9, 1) > film(0.5, 1) > film(0, 1) > 0

test "a step that froze earlier has less heat, and grows a thinner film" (
  first: u16,
  gap: u16,
  wait: u16,
) {
  (earlier, later) = (F32(first), F32(first) + F32(gap) + 30)
  now = later + F32(wait)
  (cooler, hotter) = (remaining_heat(earlier, now), remaining_heat(later, now))
  expect 0 < cooler < hotter <= 1
  expect 0 < film(cooler, 1) < film(hotter, 1) <= 1
}
