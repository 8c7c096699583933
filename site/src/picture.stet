// Draws the world, from the bottom layer to the top.
import browser
import gpu
import graphics { Frame, RenderPass }
import shading { transparent }
import ./rules/ledger { total_metal }
import ./scene/crucible { Crucible }
import ./scene/facets
import ./scene/lens
import ./scene/metal { Skin }
import ./world { World }

pub fn draw(world: World, canvas: HTMLCanvasElement) {
  var frame = Frame(canvas)
  scene = frame.render_to_texture(frame.width, frame.height, transparent, (edit pass) => {
    draw_room(edit pass, world)
    draw_afloat(edit pass, world)
  })

  lens.develop(frame, scene)
}

fn draw_room(edit pass: RenderPass, world: World) {
  layout = world.layout
  crucible = Crucible {
    fullness: F32(world.pot.ledger.melt) / total_metal,
    flame: world.flame,
    time: F32(world.time),
    pixel: 1 / layout.pot_scale(),
  }

  pass.fill(pixel => crucible.color_at(layout.to_pot(pixel.position_2d())))
}

fn draw_afloat(edit pass: RenderPass, world: World) {
  stack = facets.stack(world.models.values().flat_map(model => model.slabs))
  skin = Skin { heat_lost: F32(world.pot.heat_lost), time: F32(world.time) }
  facets.draw(edit pass, gpu.Buffer.of(stack), world.layout.pot_pose(), skin)
}
