// The choice of tool, and its size.
import icons { Icon }
import ./session
import ./shaping/tools { Brush, Tool }
import ./words

const largest_size = 9

pub var tool = Tool.pull
var size = 4

pub live brush = Brush { tool: @tool, radius: 1.4 + 0.4 * F64(@size) }

pub fn pick(chosen: Tool) { @tool = chosen }

pub fn resize(by: Int) { @size = (@size + by).clamp(1, largest_size) }

pub view Toolbox() {
  <aside class="toolbox">
    <section>
      <h2>"Knead"</h2>
      <ToolButtons choices={Tool.all}/>
    </section>
    // The slider keeps its arrow keys, which would otherwise turn the view.
    <label class="size">
      "Tool size"
      <input
        type="range"
        min="1"
        max={largest_size}
        value={edit @size}
        on.keydown={if event.key.starts_with("Arrow") { event.stop_propagation() }}
      />
    </label>
    <div class="choices history">
      <button disabled={not session.report.can_undo} on.click={session.send(:undo)}>
        <Icon name={icons.undo_2}/>"Undo"
      </button>
      <button disabled={not session.report.can_redo} on.click={session.send(:redo)}>
        <Icon name={icons.redo_2}/>"Redo"
      </button>
    </div>
  </aside>
}

view ToolButtons(choices: [Tool]) {
  <div class="tools">
    for choice in choices {
      <button aria-pressed={choice == @tool} on.click={pick(choice)}>
        <Icon name={icon(choice)}/>
        {words.tool_name(choice)}
      </button>
    }
  </div>
}

fn icon(of: Tool) -> icons.Drawing {
  match of {
    :pull => icons.hand_grab
    :push => icons.hand
    :dent => icons.arrow_down_to_dot
    :pinch => icons.shrink
    :swell => icons.expand
    :smooth => icons.waves
  }
}
