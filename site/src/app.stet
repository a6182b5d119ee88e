// The page: the picture of the path, with the controls over it.
import browser
import widgets/shortcuts
import widgets/tooltips
import ./game
import ./panels { Progress, Verdict }
import ./toolbar { Toolbar }

view Page() {
  var listener = shortcuts.Listener()

  <main
    class="dark"
    on.keydown={if @listener.press(event, toolbar.commands) is some(tool) { game.take_up(tool) }}
  >
    <canvas
      role="img"
      aria-label="A freshly poured path in low sunlight. Drag a tool over it to level and smooth it."
      on.mount={game.show_on(element)}
      on.pointerdown={game.press(event)}
      on.pointermove={game.move(event)}
      on.pointerup={game.release(event)}
      on.pointercancel={game.cancel(event)}
    ></canvas>
    if game.has_gpu == false {
      <p class="panel sorry">"This page needs WebGPU."</p>
    } else {
      <header><Progress report={game.latest}/></header>
      <footer>
        if game.latest.phase == :evening {
          <Verdict report={game.latest} on.again={game.pour_another()}/>
        } else {
          <p class="panel advice" role="status">{game.latest.advice}</p>
          <Toolbar/>
        }
      </footer>
    }
    <tooltips.Tooltips/>
  </main>
}
