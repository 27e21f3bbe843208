// The tools under the hoop, and their keys.
import icons { Icon }
import widgets/shortcuts { Command, Keys }
import ./bench
import ./hints
import ./moves
import ./shaker

pub table Tool | label: Str  | keys: Keys    | tip: Str {
  undo         | "Undo"      | "mod+z"       | "Undo"
  redo         | "Redo"      | "mod+shift+z" | "Redo"
  unpick       | "Unpick"    | "backspace"   | "Wind the last stretch back on the spool"
  swap_ends    | "Other end" | "e"           | "Carry on from the wire's other end"
  clear        | "Clear"     | "c"           | "Take all the wire off this hoop"
  hint         | "Hint"      | "h"           | "Chalk in the best weave, a stretch at a time"
  shake        | "Shake"     | "s"           | "Tip the batch in and shake it"
}

pub const commands: List<Command<Tool>> =
  Tool.all.map(tool => Command { id: tool, label: tool.label, keys: tool.keys })

fn can_use(tool: Tool) -> Bool {
  match tool {
    :undo => moves.history.can_undo()
    :redo => moves.history.can_redo()
    :unpick | :clear => not bench.strand.notches.is_empty()
    :swap_ends => bench.strand.notches.size > 1
    :hint => bench.order.has_best_weave()
    :shake => true
  }
}

pub fn use_tool(tool: Tool) {
  if not can_use(tool) { return }
  match tool {
    :undo => moves.undo()
    :redo => moves.redo()
    :unpick => moves.unpick()
    :swap_ends => moves.swap_ends()
    :clear => moves.clear()
    :hint => hints.show_more()
    :shake => if shaker.is_shaking { shaker.skip_to_end() } else { shaker.start() }
  }
}

pub view Toolbar() {
  <div class="toolbar" role="group" aria-label="Tools">
    <ToolButton tool={:undo}><Icon name={icons.undo_2}/></ToolButton>
    <ToolButton tool={:redo}><Icon name={icons.redo_2}/></ToolButton>
    <ToolButton tool={:unpick}><Icon name={icons.scissors}/></ToolButton>
    <ToolButton tool={:swap_ends}><Icon name={icons.arrow_left_right}/></ToolButton>
    <ToolButton tool={:clear}><Icon name={icons.eraser}/></ToolButton>
    <ToolButton tool={:hint}><Icon name={icons.lightbulb}/></ToolButton>
    <button
      class="primary shake"
      class.ready={bench.is_sound and shaker.shake is none}
      on.click={use_tool(:shake)}
    >
      if shaker.is_shaking {
        <Icon name={icons.fast_forward}/>"Skip"
      } else {
        <Icon name={icons.vibrate}/>"Shake"
      }
    </button>
  </div>
}

view ToolButton(tool: Tool, children: view()) {
  <button
    class="ghost tool"
    data-tip={tool.tip}
    disabled={not can_use(tool)}
    on.click={use_tool(tool)}
  >
    children()
    if tool == :hint and hints.is_all_shown { "Hide" } else { {tool.label} }
  </button>
}
