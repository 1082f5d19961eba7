// The bar of tools, the engraving's heaps, and the row of buttons for everything else.
import icons { Icon }
import extra/zoomable/buttons
import widgets/tooltips { Tooltips }
import ./commands { Action, is_offered, perform }
import ./compass { Kind }
import ./hand { Tool }
import ./handling
import ./plains { heap_allowance }
import ./pointer
import ./stage
import ./viewpoint

table icon_of(tool: Tool) -> icons.Drawing {
  :sky    => icons.moon_star
  :clouds => icons.cloud
  :dung   => icons.shovel
  :follow => icons.bug
}

table hint_for(tool: Tool, is_out_of_heaps: Bool) -> Str {
  :sky    | _     => "Drag to turn the stars, or flick them for spirals. Drag the moon to move it."
  :clouds | _     => "Wipe clouds over the lights, or over the beetles themselves."
  :dung   | false => "Tap the sand to drop a fresh heap."
  :dung   | true  => "No heaps left. Undo gives one back."
  :follow | _     => "Tap a beetle to follow it, or drag to look around."
}

pub view Controls() {
  <div class="controls">
    <p class="hint">{hint_for(handling.tool, stage.is_engraving and stage.heaps_left == 0)}</p>
    if stage.is_engraving { <Heaps/> }
    <div class="segmented" role="group" aria-label="Tools">
      for tool in Tool.all {
        <button aria-pressed={handling.tool == tool} on.click={handling.choose(tool)}>
          <Icon name={icon_of(tool)}/>{tool.label}
        </button>
      }
    </div>
  </div>
  <div class="extras">
    <ActionButton does={:engrave} icon={icons.pen_tool} aria-pressed={stage.is_engraving}/>
    <ActionButton does={:save} icon={icons.download}/>
    <ActionButton does={:pause} icon={icons.pause} aria-pressed={stage.pace == :paused}/>
    <ActionButton does={:hurry} icon={icons.fast_forward} aria-pressed={stage.pace == :fast}/>
    <ActionButton does={:help} icon={icons.info}/>
    <buttons.Buttons
      can_zoom_in={viewpoint.can_zoom_in}
      can_zoom_out={viewpoint.can_zoom_out}
      on.zoom={viewpoint.zoom_by(value)}
    />
  </div>
  if pointer.pixel is some(at) {
    <div
      class="pointer"
      class.holding={handling.is_holding}
      style.left="{at.x}px"
      style.top="{at.y}px"
    ></div>
  }
  <Tooltips/>
}

view Heaps() {
  <div class="heaps">
    <div class="segmented" role="group" aria-label="The beetles that the next heap suits">
      <KindButton kind={:star_follower} label="Blue"/>
      <KindButton kind={:moon_follower} label="Gold"/>
    </div>
    <p role="status">"{stage.heaps_left} of {heap_allowance} heaps left"</p>
    <div class="pair">
      <ActionButton does={:dig_in} icon={icons.sprout}/>
      <ActionButton does={:undo} icon={icons.undo_2}/>
    </div>
  </div>
}

view KindButton(kind: Kind, label: Str) {
  <button
    class={kind.name}
    aria-pressed={stage.heap_kind == kind}
    on.click={stage.choose_heap_kind(kind)}
  >
    {label}
  </button>
}

view ActionButton(does: Action, icon: icons.Drawing, ...button) {
  <button
    class="icon"
    aria-label={does.label}
    data-tip={does.label}
    data-tip-keys={does.key}
    disabled={not is_offered(does)}
    on.click={perform(does)}
    ...
  >
    <Icon name={icon}/>
  </button>
}
