// The choice of tool and its size, with the buttons for Undo and Redo.
import icons { Icon }
import ./session
import ./shaping/tools { Tool, largest_size }
import ./words

pub var tool = Tool.knead(:pull)
var size = 4

// This is in cell widths.
pub live radius = @tool.radius(@size)

pub fn pick(chosen: Tool) {
  @tool = chosen
  session.send(:dismiss_news)
}

pub fn resize(by: Int) { @size = (@size + by).clamp(1, largest_size) }

pub view Toolbox() {
  <aside class="toolbox">
    <section>
      <h2>"Knead"</h2>
      <ToolButtons choices={tools.kneading_tools}/>
    </section>
    <section class="cutting">
      <h2>"Break the rules"</h2>
      <ToolButtons choices={tools.cutting_tools}/>
    </section>
    // The slider keeps its arrow keys, which would otherwise turn the view.
    <div class="size">
      <label for="size">"Tool size"</label>
      <b aria-hidden="true">{@size}</b>
      <input
        id="size"
        type="range"
        min="1"
        max={largest_size}
        value={edit @size}
        on.keydown={if event.key.starts_with("Arrow") { event.stop_propagation() }}
      />
    </div>
    <div class="choices history">
      <button disabled={not session.report.can_undo} on.click={session.send(:undo)}>
        <Icon name={icons.undo_2}/>"Undo"
      </button>
      <button disabled={not session.report.can_redo} on.click={session.send(:redo)}>
        <Icon name={icons.redo_2}/>"Redo"
      </button>
    </div>
  </aside>
}

view ToolButtons(choices: [Tool]) {
  <div class="tools">
    for i, choice in choices key i {
      <button aria-pressed={choice == @tool} on.click={pick(choice)}>
        <Icon name={icon(choice)}/>
        {words.tool_name(choice)}
      </button>
    }
  </div>
}

fn icon(of: Tool) -> icons.Drawing {
  match of {
    :knead(:pull) => icons.hand_grab
    :knead(:push) => icons.hand
    :knead(:dent) => icons.arrow_down_to_dot
    :knead(:pinch) => icons.shrink
    :knead(:swell) => icons.expand
    :knead(:smooth) => icons.waves
    :punch => icons.drill
    :glue => icons.pipette
  }
}
