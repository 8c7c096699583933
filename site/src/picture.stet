// Draws the world, from the bottom layer to the top.
import browser
import gpu
import graphics { Frame, RenderPass }
import shading { transparent }
import ./pointer { Pointer }
import ./rules/ledger { CrystalId }
import ./rules/shelf { niche_count }
import ./scene/cabinet { NichePicture, backdrop }
import ./scene/crucible { Crucible }
import ./scene/facets { Facet }
import ./scene/lens
import ./scene/metal { Skin }
import ./world { World }

// All that decides which facets the pot has. It only changes at a tick or a touch.
data Contents { heat_lost: Int = 0, hovered: List<CrystalId> = [], others: List<CrystalId> = [] }

// Facets stay on the GPU until they change. `stacks` has each exhibit's, under its number. The
// cluster under the pointer is kept apart from the others in the pot, so that it can be tinted.
pub type Painter {
  world_seed: Int? = none,
  stacks: Map<Int, gpu.Buffer<Facet>> = Map(),
  contents: Contents = Contents {},
  hovered: gpu.Buffer<Facet>? = none,
  others: gpu.Buffer<Facet>? = none,
}

pub fn Painter.new() -> Painter { Painter {} }

pub fn Painter.draw(edit self, world: World, hover: Pointer, canvas: HTMLCanvasElement) {
  @stack(world, hover)

  var frame = Frame(canvas)
  scene = frame.render_to_texture(frame.width, frame.height, transparent, (edit pass) => {
    draw_room(edit pass, world)
    @draw_afloat(edit pass, world, hover)
    dim_room(edit pass, world)
    draw_cabinet(edit pass, world)
    @draw_exhibits(edit pass, world, hover)
  })

  lens.develop(frame, scene)
}

fn Painter.stack(edit self, world: World, hover: Pointer) {
  // A fresh world starts its clock and its numbers again.
  if @world_seed != world.seed { self = Painter { world_seed: world.seed } }

  @stack_exhibits(world)
  @stack_afloat(world, hover)
}

fn Painter.stack_exhibits(edit self, world: World) {
  @stacks.retain((number, _) => world.scenery.exhibits.any(exhibit => exhibit.number == number))
  for exhibit in world.scenery.exhibits {
    if @stacks.has(exhibit.number) { continue }
    @stacks[exhibit.number] = gpu.Buffer.of(facets.stack(exhibit.slabs))
  }
}

fn Painter.stack_afloat(edit self, world: World, hover: Pointer) {
  rest = world.scenery.models.keys().filter(id => not hover.cluster.has(id))
  latest = Contents { heat_lost: world.pot.heat_lost, hovered: hover.cluster, others: rest }
  if latest == @contents { return }
  (@hovered, @others) = (stack_of(world, latest.hovered), stack_of(world, latest.others))
  @contents = latest
}

fn stack_of(world: World, crystals: [CrystalId]) -> gpu.Buffer<Facet>? {
  if crystals.is_empty() {
    none
  } else {
    gpu.Buffer.of(facets.stack(world.scenery.slabs_of(crystals)))
  }
}

fn draw_room(edit pass: RenderPass, world: World) {
  layout = world.scenery.layout
  crucible = Crucible {
    fullness: world.scenery.fullness,
    flame: world.scenery.flame,
    time: F32(world.scenery.time),
    pixel: 1 / layout.pot_scale(),
    ripples: world.scenery.ripples,
  }

  pass.fill(pixel => crucible.color_at(layout.to_pot(pixel.position_2d())))
}

fn Painter.draw_afloat(self, edit pass: RenderPass, world: World, hover: Pointer) {
  pose = world.scenery.layout.pot_pose()
  silver = Skin { heat_lost: F32(world.pot.heat_lost), time: F32(world.scenery.time) }
  tinted = Skin { ..silver, preview: hover.dwell * 0.8 }
  if @others is some(stack) { facets.draw(edit pass, stack, pose, silver) }
  if @hovered is some(stack) { facets.draw(edit pass, stack, pose, tinted) }
}

fn dim_room(edit pass: RenderPass, world: World) {
  dimming = world.scenery.exhibits.map(exhibit => exhibit.limelight()).max() else 0
  if dimming == 0 { return }
  hearth = world.scenery.layout.hearth
  pass.fill_with_alpha(:alpha, pixel => backdrop(pixel.position_2d(), hearth).with_alpha(dimming))
}

fn draw_cabinet(edit pass: RenderPass, world: World) {
  var pictures =
    List.filled_by(niche_count, niche => NichePicture { area: world.scenery.layout.area_of(niche) })
  for exhibit in world.scenery.exhibits {
    edit picture = pictures[exhibit.niche]
    if exhibit.presence() > picture.lamp {
      (picture.lamp, picture.mount) = (exhibit.presence(), exhibit.mount(world.scenery.layout))
    }
  }

  pass.draw_quads(
    gpu.Buffer.of(pictures),
    :replace,
    picture => picture.quad(),
    (pixel, picture) => picture.color_at(pixel.position_2d()),
  )
}

fn Painter.draw_exhibits(self, edit pass: RenderPass, world: World, hover: Pointer) {
  time = F32(world.scenery.time)
  for exhibit in world.scenery.exhibits {
    stack = @stacks.get(exhibit.number) else panic("every exhibit has been stacked")
    facets.draw(
      edit pass,
      stack,
      exhibit.pose(world.scenery.layout, hover.tilt, time),
      exhibit.skin(time),
    )
  }
}
