// The buttons and keys that choose a tool, undo a mark, or turn the inspection on and off.
import icons { Icon }
import widgets/shortcuts
import ./game
import ./report { purpose }
import ./worker { Tool }

pub type Choice = take_up(Tool) | inspect | undo

pub const commands: List<shortcuts.Command<Choice>> = Tool.all.map(tool => shortcuts.Command {
  id: Choice.take_up(tool),
  label: tool.label,
  keys: key_of(tool),
})
  + [
    shortcuts.Command { id: Choice.inspect, label: "Inspect", keys: "i" },
    shortcuts.Command { id: Choice.undo, label: "Undo", keys: "z" },
    shortcuts.Command { id: Choice.undo, label: "Undo", keys: "mod+z" },
  ]

fn key_of(tool: Tool) -> Text { "{Int(tool) + 1}" }

pub view Toolbar() {
  <div class="panel tools" role="group" aria-label="Tools">
    // This comes first, so that a hasty press for it can't land on "Call it a day".
    <button
      class="ghost"
      data-tip="Take back the last mark of the stick, the hand or the jointer."
      data-tip-keys="Z"
      on.click={game.undo()}
    >
      <Icon name={icons.undo_2}/>"Undo"
    </button>
    for tool in Tool.all {
      <button
        class="ghost"
        aria-pressed={game.tool == tool}
        data-tip={purpose(tool)}
        data-tip-keys={key_of(tool)}
        on.click={game.take_up(tool)}
      >
        <ToolIcon tool={tool}/>{tool.label}
      </button>
    }
    <button
      class="ghost"
      data-tip="Let it set as it is, and see the puddles."
      on.click={game.call_it_a_day()}
    >
      <Icon name={icons.cloud_rain}/>"Call it a day"
    </button>
  </div>
}

// This is apart from the tools, so that it's still there beside the verdict.
pub view Inspector() {
  <div class="panel inspector">
    <button
      class="ghost"
      aria-pressed={game.is_inspecting}
      data-tip="See what's high, low or ready, and where it would crack."
      data-tip-keys="I"
      on.click={game.toggle_inspection()}
    >
      <Icon name={icons.scan_search}/>"Inspect"
    </button>
    if game.is_inspecting {
      <ul class="legend" aria-label="Legend">
        <li class="high">"Too high"</li>
        <li class="low">"Too low"</li>
        <li class="ready">"Ready to sweep"</li>
        <li class="joint">"Joint"</li>
        <li class="crack">"Would crack"</li>
      </ul>
    }
  </div>
}

view ToolIcon(tool: Tool) {
  match tool {
    :board => <Icon name={icons.ruler}/>
    :trowel => <Icon name={icons.shovel}/>
    :stick => <Icon name={icons.signature}/>
    :hand => <Icon name={icons.hand}/>
    :ball => <Icon name={icons.volleyball}/>
    :jointer => <Icon name={icons.separator_vertical}/>
    :broom => <Icon name={icons.brush_cleaning}/>
  }
}
