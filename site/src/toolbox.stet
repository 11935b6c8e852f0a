// The choice of tool, and its size.
import icons { Icon }
import ./shaping/tools { Brush, Tool }
import ./words

pub var tool = Tool.pull
var size = 4

pub live brush = Brush { tool: @tool, radius: 1.4 + 0.4 * F64(@size) }

pub fn pick(chosen: Tool) { @tool = chosen }

pub view Toolbox() {
  <aside class="toolbox">
    <section>
      <h2>"Knead"</h2>
      <ToolButtons choices={Tool.all}/>
    </section>
    <label class="size">"Tool size" <input type="range" min="1" max="9" value={edit @size}/></label>
  </aside>
}

view ToolButtons(choices: [Tool]) {
  <div class="tools">
    for choice in choices {
      <button aria-pressed={choice == @tool} on.click={pick(choice)}>
        <Icon name={icon(choice)}/>
        {words.tool_name(choice)}
      </button>
    }
  </div>
}

fn icon(of: Tool) -> icons.Drawing {
  match of {
    :pull => icons.hand_grab
    :push => icons.hand
    :dent => icons.arrow_down_to_dot
    :pinch => icons.shrink
    :swell => icons.expand
    :smooth => icons.waves
  }
}
