// The page: it passes input to the world, moves it on, and draws it on each frame.
import browser
import gpu
import graphics
import shading { Vec2, vec2 }
import ./picture { Painter }
import ./world { World }

var screen: HTMLCanvasElement? = none
var has_gpu: Bool? = none
var world = World(Random.below(1_000_000))

// A browser may take its GPU away, as after a long sleep, and then have none for a while.
task find_gpu {
  loop {
    @has_gpu = await gpu.start()
    if @has_gpu == true {
      await gpu.lost()
      @has_gpu = none
    }

    await sleep(2s)
  }
}

task play {
  run while @has_gpu == true and @screen is some(canvas)

  var painter = Painter()
  var last_frame = await Window.next_frame()
  loop {
    now = await Window.next_frame()
    graphics.resize_to_display(canvas)
    @world.resize(vec2(F32(canvas.width), F32(canvas.height)))

    // A hidden tab gets no frames, so the gap is limited.
    @world.advance(F32(min(now - last_frame, 250.0) / 1000.0))
    last_frame = now
    painter.draw(@world, canvas)
  }
}

// Where the pointer is, in the canvas's own pixels.
fn pixel_of(event: PointerEvent) -> Vec2 {
  @world.layout.whole.at(
    F32(event.x / max(event.width, 1.0)),
    F32(event.y / max(event.height, 1.0)),
  )
}

view Page() {
  <main>
    <canvas
      role="img"
      aria-label="A pot of molten bismuth, seen from above"
      on.mount={@screen = element}
      on.pointerdown={@world.touch(pixel_of(event))}
    ></canvas>
    if @has_gpu == false { <p>"This page needs WebGPU."</p> }
  </main>
}
