// The page: the picture of the path, with the controls over it.
import browser
import widgets/shortcuts
import widgets/tooltips
import ./game
import ./panels { Progress, Verdict }
import ./toolbar { Inspector, Toolbar }

// Space is for the tool if the path has the focus and Shift isn't held, or if nothing has the
// focus. That's so on a fresh page, and once the button that had it has gone.
fn is_space_for_the_tool(event: KeyEvent) -> Bool {
  event.target_is_self or (document.active_element?.id == "path" and not event.shift)
}

view Page() {
  var listener = shortcuts.Listener()

  // A browser shows the focus after any key, even one that only chooses a tool.
  var is_using_keys = false

  fn hear_key(event: KeyEvent) {
    if event.key is " " | "Tab" { @is_using_keys = true }
    match @listener.press(event, toolbar.commands) {
      some(:take_up(tool)) => game.take_up(tool)
      some(:inspect) if not event.repeat => game.toggle_inspection()
      some(:undo) if not event.repeat => game.undo()
      else => {}
    }

    presses_tool = event.key == " " and is_space_for_the_tool(event)
    if presses_tool { game.hold_space_bar() }

    // The path takes the focus, so that Space presses the tool and not a button.
    if presses_tool or game.hold_arrow(event) {
      @is_using_keys = true
      event.prevent_default()
      Window.focus("path")
    }
  }

  // A Tab that comes in from the browser's own bars is only heard as it's released.
  fn hear_release(event: KeyEvent) {
    if event.key == "Tab" { @is_using_keys = true }
    game.release_key(event)
  }

  <main
    class="dark"
    class.using-keys={@is_using_keys}
    on.keydown={hear_key(event)}
    on.keyup={hear_release(event)}
    on.pointerdown={@is_using_keys = false}
  >
    <canvas
      id="path"
      tabindex="0"
      role="application"
      aria-label="A freshly poured path in low sunlight. Drag a tool over it to level and smooth it."
      aria-describedby="keys"
      on.mount={game.show_on(element)}
      on.pointerdown={game.press(event)}
      on.pointermove={game.move(event)}
      on.pointerup={game.release(event)}
      on.pointercancel={game.cancel(event)}
      on.contextmenu={game.lift_for_menu()}
    ></canvas>
    if game.has_gpu == false {
      <p class="panel sorry">"This page needs WebGPU."</p>
    } else {
      <header><Progress report={game.latest}/><Inspector/></header>
      <footer>
        if game.latest.phase == :evening {
          <Verdict report={game.latest} on.again={game.pour_another()}/>
        } else {
          <p class="panel advice" id="keys">"The arrows move the tool, and Space presses it."</p>
          <p class="panel advice" role="status">{game.latest.advice}</p>
          <Toolbar/>
        }
      </footer>
    }
    <tooltips.Tooltips/>
  </main>
}
