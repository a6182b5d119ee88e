// The buttons and keys that choose a tool.
import icons { Icon }
import widgets/shortcuts
import ./game
import ./report { purpose }
import ./worker { Tool }

pub const commands: List<shortcuts.Command<Tool>> =
  Tool.all.map(tool => shortcuts.Command { id: tool, label: tool.label, keys: "{Int(tool) + 1}" })

pub view Toolbar() {
  <div class="panel tools" role="group" aria-label="Tools">
    for command in commands key command.id {
      <button
        class="ghost"
        aria-pressed={game.tool == command.id}
        data-tip={purpose(command.id)}
        data-tip-keys={command.keys}
        on.click={game.take_up(command.id)}
      >
        <ToolIcon tool={command.id}/>{command.label}
      </button>
    }
    <button
      class="ghost"
      data-tip="Let it set as it is, and see the puddles."
      on.click={game.call_it_a_day()}
    >
      <Icon name={icons.cloud_rain}/>"Call it a day"
    </button>
  </div>
}

view ToolIcon(tool: Tool) {
  match tool {
    :board => <Icon name={icons.ruler}/>
    :trowel => <Icon name={icons.shovel}/>
    :stick => <Icon name={icons.signature}/>
    :hand => <Icon name={icons.hand}/>
    :ball => <Icon name={icons.volleyball}/>
    :jointer => <Icon name={icons.separator_vertical}/>
    :broom => <Icon name={icons.brush_cleaning}/>
  }
}
