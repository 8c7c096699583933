// How a cluster is laid on the canvas. The picture is flat, and seems deep only because each level
// is shifted a little from the one beneath it.
import shading { Vec2, direction, mix, vec2 }
import ../rules/territory { Placement }

// The pot's point `pivot`, at level 0, is drawn at the pixel `center`. `scale` is in pixels for
// each cell, `angle` turns the cluster, and `lean` is how many cells each level is shifted by.
pub data Pose { pivot: Vec2, center: Vec2, scale: F32, angle: F32, lean: Vec2 }

// The direction of a crystal's x axis on the canvas.
pub fn Pose.axis_of(self, placement: Placement) -> Vec2 { placement.axis.rotate(direction(@angle)) }

pub fn Pose.to_canvas(self, placement: Placement, point: Vec2, level: F32) -> Vec2 {
  @center + ((placement.locate(point) - @pivot).rotate(direction(@angle)) + @lean * level) * @scale
}

pub fn Pose.to_lattice(self, placement: Placement, pixel: Vec2, level: F32) -> Vec2 {
  @along_axes(placement, (pixel - @to_canvas(placement, Vec2.zero(), level)) / @scale)
}

// A direction on the canvas, as the crystal's own axes measure it.
pub fn Pose.along_axes(self, placement: Placement, vector: Vec2) -> Vec2 {
  vector.rotate(@axis_of(placement) * vec2(1, -1))
}

// The same pose, described from another pivot.
pub fn Pose.about(self, pivot: Vec2) -> Pose {
  Pose { ..self, pivot, center: @center + (pivot - @pivot).rotate(direction(@angle)) * @scale }
}

pub fn Pose.mix(self, other: Pose, amount: F32) -> Pose {
  Pose {
    pivot: @pivot.mix(other.pivot, amount),
    center: @center.mix(other.center, amount),
    scale: mix(@scale, other.scale, amount),
    angle: mix(@angle, other.angle, amount),
    lean: @lean.mix(other.lean, amount),
  }
}
