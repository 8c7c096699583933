// Draws the world, from the bottom layer to the top.
import browser
import gpu
import graphics { Frame, RenderPass }
import shading { transparent }
import ./pointer { Pointer }
import ./rules/shelf { slot_count }
import ./scene/cabinet { Niche, backdrop }
import ./scene/crucible { Crucible }
import ./scene/facets { Facet }
import ./scene/lens
import ./scene/metal { Skin }
import ./scene/slabs { Slab }
import ./world { World }

// An exhibit's facets never change, so they stay on the GPU, under its number.
pub type Painter { stacks: Map<Int, gpu.Buffer<Facet>> = Map() }

pub fn Painter.new() -> Painter { Painter {} }

pub fn Painter.draw(edit self, world: World, hover: Pointer, canvas: HTMLCanvasElement) {
  @stacks.retain((number, _) => world.exhibits.any(exhibit => exhibit.number == number))
  for exhibit in world.exhibits {
    if not @stacks.has(exhibit.number) {
      @stacks[exhibit.number] = gpu.Buffer.of(facets.stack(exhibit.slabs))
    }
  }

  var frame = Frame(canvas)
  scene = frame.render_to_texture(frame.width, frame.height, transparent, (edit pass) => {
    draw_room(edit pass, world)
    draw_afloat(edit pass, world, hover)
    dim_room(edit pass, world)
    draw_cabinet(edit pass, world)
    @draw_exhibits(edit pass, world, hover)
  })

  lens.develop(frame, scene)
}

fn draw_room(edit pass: RenderPass, world: World) {
  layout = world.layout
  crucible = Crucible {
    fullness: world.fullness,
    flame: world.flame,
    time: F32(world.time),
    pixel: 1 / layout.pot_scale(),
    ripples: world.ripples,
  }

  pass.fill(pixel => crucible.color_at(layout.to_pot(pixel.position_2d())))
}

// The cluster under the pointer is drawn apart from the rest, with a hint of its colors.
fn draw_afloat(edit pass: RenderPass, world: World, hover: Pointer) {
  for is_hovered in [false, true] {
    var slabs = List<Slab>()
    for id, model in world.models {
      if hover.cluster.has(id) == is_hovered { slabs.extend(model.slabs) }
    }

    if slabs.is_empty() { continue }
    preview = if is_hovered { hover.dwell * 0.8 } else { 0 }
    skin = Skin { heat_lost: F32(world.pot.heat_lost), preview, time: F32(world.time) }
    facets.draw(edit pass, gpu.Buffer.of(facets.stack(slabs)), world.layout.pot_pose(), skin)
  }
}

fn dim_room(edit pass: RenderPass, world: World) {
  dimming = world.exhibits.map(exhibit => exhibit.limelight()).max() else 0
  if dimming == 0 { return }
  hearth = world.layout.hearth
  pass.fill_with_alpha(:alpha, pixel => backdrop(pixel.position_2d(), hearth).with_alpha(dimming))
}

fn draw_cabinet(edit pass: RenderPass, world: World) {
  var niches = List.filled_by(slot_count, slot => Niche { area: world.layout.niche(slot), lamp: 0 })
  for exhibit in world.exhibits { niches[exhibit.slot].lamp += exhibit.presence() }
  pass.draw_quads(
    gpu.Buffer.of(niches),
    :replace,
    niche => niche.quad(),
    (pixel, niche) => niche.color_at(pixel.position_2d()),
  )
}

fn Painter.draw_exhibits(self, edit pass: RenderPass, world: World, hover: Pointer) {
  time = F32(world.time)
  for exhibit in world.exhibits {
    stack = @stacks.get(exhibit.number) else panic("every exhibit has been stacked")
    facets.draw(edit pass, stack, exhibit.pose(world.layout, hover.tilt, time), exhibit.skin(time))
  }
}
