// The track of steps, with the commands along it.
import ../rules/cues { Cue }
import ../rules/track { Direction }
import ../state/choice
import ../state/commands
import ../state/delete_key
import ../state/editor
import ../state/playback
import ./track_lanes { Footprints, StrainBands, WheelBands, left_edge, step_under, step_width }

pub view TrackStrip() {
  live march = editor.rehearsal.march
  live length = max(playback.last_step, if commands.is_dragging { @length_when_grabbed } else { 0 })

  var scrolled = 0

  // How far the pointer is from the middle of the dragged command's word, in pixels.
  var grip = 0.0

  // The track doesn't shrink during a drag, since that would scroll it under the pointer.
  var length_when_grabbed = 0

  // The track is as wide as the window. It turns the page a little early, to show what's coming.
  task follow_the_march {
    restart on playback.step

    if commands.is_dragging { return }
    (x, width) = (left_edge(max(playback.step, 1)), Window.size().0)
    if not (@scrolled <= x <= @scrolled + width * 4 / 5) {
      Window.scroll("track", max(0, x - width / 5), 0)
    }
  }

  <div
    id="track"
    class="track"
    role="group"
    aria-label="Track of steps"
    tabindex="-1"
    on.scroll={@scrolled = event.left.to_int_clamped()}
  >
    <div
      class="lanes"
      role="presentation"
      style.width="{@length * step_width}px"
      class.dragging={commands.is_dragging}
      on.click={playback.stop_at(step_under(event.x))}
      on.pointermove={commands.drag_to(step_under(event.x - @grip))}
      on.pointerup={
        if commands.is_dragging {
          commands.drop()
          focus_chosen()
        }
      }
      on.pointercancel={commands.put_back()}
    >
      <div
        class="playhead"
        style.translate="{((playback.time - 1.0) * F64(step_width)).round()}px"
      ></div>
      <div class="calls">
        for cue in editor.cues {
          <Chip
            cue={cue}
            on.grab={
              @length_when_grabbed = @length
              @grip = value - F64(commands.pick_up(cue.position) * step_width)
            }
          />
        }
      </div>
      <Footprints march={@march} length={@length}/>
      <WheelBands march={@march} column_length={editor.plan.ranks.length()}/>
      <StrainBands flags={editor.rehearsal.flags} ranks={editor.plan.ranks}/>
    </div>
  </div>
}

// A command that passes another takes over its button, so the focus has to follow.
fn focus_chosen() {
  if choice.command is some(position) { Window.focus("call-{position}") }
}

// A command covers its warning, its word, and the steps that run on after it.
view Chip(cue: Cue, on.grab: F64) {
  live lead_width = (cue.step - cue.warning_step) * step_width

  fn nudge(direction: Direction) {
    commands.choose(cue.position)
    commands.nudge(choice.command else return, direction)
    focus_chosen()
  }

  <button
    id="call-{cue.position}"
    class="plain chip-call {cue.foot.name}"
    class.unheeded={editor.rehearsal.march.objection_to(cue.position) is not none}
    aria-label="{cue.drill.label}, step {cue.step}, {cue.foot.name} foot"
    style.left="{left_edge(cue.warning_step)}px"
    style.width="{(cue.last_step - cue.warning_step + 1) * step_width}px"
    aria-pressed={choice.command == cue.position}
    on.pointerdown={if event.button == 0 { on.grab(event.x - F64(@lead_width + step_width / 2)) }}
    on.pointermove={}
    on.mousedown={
      // A tap's mousedown comes after it's over, when another command may be under the finger.
      if event.button == 0 and not commands.is_dragging { event.prevent_default() }
    }
    on.focus={if choice.is_piece_last { commands.choose(cue.position) }}
    on.click={
      event.stop_propagation()

      // A pointer has chosen it already, as it went down.
      if event.click_count == 0 { commands.choose(cue.position) }
    }
    on.keydown={
      // The next command takes over this button, and a second press would remove that too.
      if delete_key.press_on(:command(cue.position), event) { Window.focus("track") }
    }
    on.keydown.left.prevent={nudge(:earlier)}
    on.keydown.right.prevent={nudge(:later)}
  >
    <span class="title">{cue.drill.label}</span>
    <span class="lead" style.width="{@lead_width}px">{cue.warning}</span>
    <span class="pin">{cue.foot.letter}</span>
  </button>
}
