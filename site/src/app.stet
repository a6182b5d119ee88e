// The page: the picture of the path, with the controls over it.
import browser
import widgets/shortcuts
import widgets/tooltips
import ./game
import ./panels { Progress, Verdict }
import ./toolbar { Inspector, Toolbar }

view Page() {
  var listener = shortcuts.Listener()

  fn hear_key(event: KeyEvent) {
    match @listener.press(event, toolbar.commands) {
      some(:take_up(tool)) => game.take_up(tool)
      some(:inspect) if not event.repeat => game.toggle_inspection()
      else => {}
    }

    // The path takes the focus, so that Space presses the tool and not a button.
    if game.hold_arrow(event) {
      event.prevent_default()
      Window.focus("path")
    }
  }

  <main class="dark" on.keydown={hear_key(event)} on.keyup={game.release_key(event)}>
    <canvas
      id="path"
      tabindex="0"
      role="application"
      aria-label="A freshly poured path in low sunlight. Drag a tool over it to level and smooth it."
      aria-describedby="keys"
      on.keydown.space.prevent={game.hold_space_bar()}
      on.mount={game.show_on(element)}
      on.pointerdown={game.press(event)}
      on.pointermove={game.move(event)}
      on.pointerup={game.release(event)}
      on.pointercancel={game.cancel(event)}
      on.contextmenu={game.lift_for_menu()}
    ></canvas>
    if game.has_gpu == false {
      <p class="panel sorry">"This page needs WebGPU."</p>
    } else {
      <header><Progress report={game.latest}/><Inspector/></header>
      <footer>
        if game.latest.phase == :evening {
          <Verdict report={game.latest} on.again={game.pour_another()}/>
        } else {
          <p class="panel advice" id="keys">"The arrows move the tool, and Space presses it."</p>
          <p class="panel advice" role="status">{game.latest.advice}</p>
          <Toolbar/>
        }
      </footer>
    }
    <tooltips.Tooltips/>
  </main>
}
