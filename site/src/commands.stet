// What the keys and the buttons can do, and the page of help that lists it.
import shading { direction, vec2 }
import widgets/dialog { Dialog }
import widgets/shortcuts { Command, Keys }
import ./device
import ./frames
import ./handling
import ./mouse
import ./picture
import ./plains { heap_allowance }
import ./pointer
import ./sky { moon_distance }
import ./stage
import ./viewpoint

// A key that's held a little too long mustn't spend every heap, flip a switch back, undo the whole
// engraving, or save a dozen files. So each says whether it `repeats`.
pub table Action | label: Str                                     | key: Str      | repeats: Bool {
  spin_left      | "Spin the stars to the left"                   | "left"        | true
  spin_right     | "Spin the stars to the right"                  | "right"       | true
  moon_on        | "Move the moon on"                             | "up"          | true
  moon_back      | "Move the moon back"                           | "down"        | true
  cloud          | "Cloud over the plain"                         | "c"           | true
  drop           | "Drop a heap"                                  | "d"           | false
  follow         | "Follow a beetle"                              | "b"           | true
  pointer_left   | "Move the pointer left"                        | "shift+left"  | true
  pointer_right  | "Move the pointer right"                       | "shift+right" | true
  pointer_up     | "Move the pointer up"                          | "shift+up"    | true
  pointer_down   | "Move the pointer down"                        | "shift+down"  | true
  tap            | "Tap with the tool"                            | "t"           | false
  hold           | "Press once to take hold, and again to let go" | "h"           | false
  show_all       | "Show the whole plain"                         | "escape"      | true
  pause          | "Pause"                                        | "p"           | false
  hurry          | "Fast forward"                                 | "f"           | false
  engrave        | "Engrave"                                      | "e"           | false
  change_kind    | "Change between Blue and Gold"                 | "g"           | false
  dig_in         | "Dig in"                                       | "k"           | false
  undo           | "Undo"                                         | "u"           | false
  save           | "Save picture"                                 | "s"           | false
  help           | "Help"                                         | "?"           | true
}

const commands = Action.all.map(id => Command { id, label: id.label, keys: id.key })

var listener = shortcuts.Listener()
var shows_help = false

pub fn press(event: KeyEvent) {
  chosen = @listener.press(event, commands) else return
  if chosen.repeats or not event.repeat { perform(chosen) }
}

pub fn is_offered(one: Action) -> Bool {
  match one {
    :help => true
    :save => stage.has_begun and device.graphics == :present
    :change_kind | :dig_in => stage.is_engraving
    :undo => stage.can_undo
    else => stage.has_begun
  }
}

pub fn perform(chosen: Action) {
  if not is_offered(chosen) { return }
  match chosen {
    :spin_left => spin_stars(-0.1)
    :spin_right => spin_stars(0.1)
    :moon_on => swing_moon(0.3)
    :moon_back => swing_moon(-0.3)
    :cloud => cloud_over()
    :drop => stage.drop_at(viewpoint.camera.center)
    :follow => viewpoint.follow_any()
    :pointer_left => pointer.move(vec2(-1, 0))
    :pointer_right => pointer.move(vec2(1, 0))
    :pointer_up => pointer.move(vec2(0, -1))
    :pointer_down => pointer.move(vec2(0, 1))
    :tap => pointer.tap()
    :hold => pointer.toggle_hold()
    :show_all => viewpoint.show_all()
    :pause => stage.toggle_pace(:paused)
    :hurry => stage.toggle_pace(:fast)
    :engrave => switch_plains()
    :change_kind => stage.toggle_heap_kind()
    :dig_in => stage.dig_in()
    :undo => undo()
    :save => picture.save(stage.plains.shown)
    :help => @shows_help = true
  }
}

fn spin_stars(change: F32) { stage.touch_sky((edit sky) => sky.coast(sky.spin + change)) }

fn swing_moon(angle: F32) {
  stage.touch_sky((edit sky) => {
    sky.move_moon(sky.moon.normalize_or_zero().rotate(direction(angle)) * moon_distance)
  })
}

fn cloud_over() {
  center = viewpoint.camera.center
  stage.touch_sky((edit sky) => sky.clouds.puff(center, 75, 1))
}

fn switch_plains() {
  stage.switch_plains()
  viewpoint.cut_to_whole_plain()
  if stage.is_engraving and stage.heaps_left == heap_allowance { handling.choose(:dung) }
  forget_old_scene()
}

fn undo() {
  stage.undo()
  forget_old_scene()
}

// Lets nothing carry over from the scene that has just been replaced.
fn forget_old_scene() {
  frames.cut()
  viewpoint.stop_following()
  handling.abandon()
  mouse.ignore_presses_so_far()
}

pub view Help() {
  if not @shows_help { return }
  <Dialog aria-label="Help" on.close={@shows_help = false}>
    <h2 tabindex="-1" autofocus>"How a beetle finds its way"</h2>
    <p>
      "A heap is a crowded place, so a beetle rolls its ball away in a straight line. It has no idea where it is. It only remembers how the sky looked, and turns to keep it looking that way."
    </p>
    <p>
      "Turn the sky slowly for pinwheels, suddenly for hooks, or flick it for spirals. Hide the lights, and beetles climb on their balls to take a new bearing, which is when thieves strike. Red dust marks a fight, and a seedling marks each buried ball."
    </p>
    <p>"Scroll or pinch to zoom. Left alone, the night's sky has moods of its own."</p>
    <p>
      "Engrave takes you to a second plain, where nothing fades and only you drop dung. You get eight heaps. Choose Blue or Gold to say which beetles the next one suits, and then bend their tracks with the sky. Undo goes back to just before your latest heap fell. Reloading forgets the engraving, so use Save picture to keep it."
    </p>
    <p>
      "Dig in says that a figure is finished. Every beetle that has a ball stops, and buries it where it stands. Heaps stay, and balls that are shaped afterward are rolled away as usual."
    </p>
    <shortcuts.Sheet commands={commands}/>
    <footer><button class="primary" on.click={@shows_help = false}>"Close"</button></footer>
  </Dialog>
}
