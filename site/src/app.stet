// The page: it passes input to the world, moves it on, and draws it on each frame.
import browser
import gpu
import graphics
import widgets/dialog
import widgets/shortcuts
import widgets/toasts
import ./aiming
import ./controls { Controls }
import ./gesture
import ./labels { Labels }
import ./picture { Painter }
import ./saving
import ./session
import ./undo
import ./vault

// Nothing can go around the vault's check of which tab has the pot.
claim never uses Storage.set except [vault.save, vault.take_turn]

var screen: HTMLCanvasElement? = none
var has_gpu: Bool? = none

// A browser may take its GPU away, as after a long sleep, and then have none for a while.
task find_gpu {
  loop {
    @has_gpu = await gpu.start()
    if @has_gpu == true {
      await gpu.lost()
      @has_gpu = none
    }

    await sleep(2s)
  }
}

task play {
  run while vault.has_pot and @has_gpu == true and @screen is some(canvas)

  var painter = Painter()
  var last_frame = await Window.next_frame()
  loop {
    now = await Window.next_frame()
    graphics.resize_to_display(canvas)

    // A hidden tab gets no frames, so the gap is limited.
    seconds = F32(min(now - last_frame, 250.0) / 1000.0)
    last_frame = now
    session.advance(canvas, seconds)
    aiming.advance(seconds)
    painter.draw(session.world, aiming.hover, canvas)
  }
}

type Shortcut = seed | lift | undo | put_back

const commands: List<shortcuts.Command<Shortcut>> = [
  shortcuts.Command { id: :seed, label: "Drop a seed", keys: "s" },
  shortcuts.Command { id: :lift, label: "Lift the heaviest cluster", keys: "l" },
  shortcuts.Command { id: :undo, label: "Undo the latest melt", keys: "u" },
  shortcuts.Command { id: :put_back, label: "Put the specimen back", keys: "escape" },
]

fn run(shortcut: Shortcut) {
  match shortcut {
    :seed => session.drop_seed_anywhere()
    :lift => session.lift_heaviest()
    :undo => undo.accept()
    :put_back => session.put_back()
  }
}

view Page() {
  var listener = shortcuts.Listener()
  live hearth_percent = session.layout.hearth.size.x / session.layout.whole.size.x * 100

  fn press(event: KeyEvent) {
    if gesture.press_key(event) and vault.has_pot and @listener.press(event, commands) is some(id) {
      run(id)
    }
  }

  <main
    class="dark"
    on.mount={gesture.watch()}
    on.pointerdown={_ = gesture.land(event)}
    on.pointerup={gesture.let_go(event)}
    on.pointercancel={gesture.let_go(event)}
    on.keydown={press(event)}
  >
    <div class="stage">
      <canvas
        role="application"
        tabindex="0"
        aria-label="A pot of molten bismuth, seen from above, and a cabinet for its crystals"
        aria-describedby="keys"
        class.liftable={not aiming.hover.cluster.is_empty()}
        on.mount={@screen = element}
        on.pointerdown={gesture.press_picture(event)}
        on.pointermove={if not gesture.is_extra_finger(event) { aiming.point(event) }}
        on.pointerleave={aiming.stop_pointing()}
        on.keydown.left.prevent={aiming.move_aim(-1, 0)}
        on.keydown.right.prevent={aiming.move_aim(1, 0)}
        on.keydown.up.prevent={aiming.move_aim(0, -1)}
        on.keydown.down.prevent={aiming.move_aim(0, 1)}
        on.keydown.enter={gesture.press_enter(event)}
        on.blur={aiming.stop_aiming()}
      ></canvas>
      <p id="keys">"The arrow keys point, and Enter touches."</p>
      <Labels/>
      if @has_gpu == false { <p class="notice">"This page needs WebGPU."</p> }
    </div>
    <Controls/>
    if vault.is_stopped { <Stopped/> }
    <dialog.ConfirmDialog/>
    <toasts.ToastList style.--hearth-width="{@hearth_percent}vw"/>
  </main>
}

// This shuts out every control, and Escape doesn't close it.
view Stopped() {
  <dialog.AlertDialog class="stopped" aria-labelledby="elsewhere" on.close={}>
    <p id="elsewhere">"This pot is open in another tab."</p>
    <button class="primary" on.click={saving.take_pot()}>"Use it here"</button>
  </dialog.AlertDialog>
}
