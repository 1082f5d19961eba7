// The bar of tools.
import icons { Icon }
import ./hand { Tool }
import ./stage

table icon_of(tool: Tool) -> icons.Drawing {
  :sky    => icons.moon_star
  :clouds => icons.cloud
  :dung   => icons.shovel
  :look   => icons.bug
}

table hint_for(tool: Tool) -> Str {
  :sky    => "Drag to turn the stars, or flick them for spirals. The moon moves too."
  :clouds => "Wipe clouds over the lights, or over the beetles themselves."
  :dung   => "Tap the sand to drop a fresh heap."
  :look   => "Tap a beetle to follow it, or drag to look around."
}

pub view Controls() {
  <div class="controls">
    <p class="hint">{hint_for(stage.tool)}</p>
    <div class="segmented" role="group" aria-label="Tools">
      for tool in Tool.all {
        <button aria-pressed={stage.tool == tool} on.click={stage.choose(tool)}>
          <Icon name={icon_of(tool)}/>{tool.label}
        </button>
      }
    </div>
  </div>
}
