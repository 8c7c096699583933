// Where the tests drop a crowd of seeds.
import shading { Vec2, vec2 }

// The places of a square grid that has `side` of them each way, `gap` cells apart, row by row.
pub fn square_grid(side: Size, gap: F32, middle: Vec2 = Vec2.zero()) -> List<Vec2> {
  first = middle - F32(side - 1) * gap / 2
  List.filled_by(side * side, k => first + vec2(F32(k % side), F32(k / side)) * gap)
}

expect square_grid(2, 30) == [vec2(-15, -15), vec2(15, -15), vec2(-15, 15), vec2(15, 15)]
expect square_grid(3, 80, middle: vec2(9, 1))[3..6] == [vec2(-71, 1), vec2(9, 1), vec2(89, 1)]
