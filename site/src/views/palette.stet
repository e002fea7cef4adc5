// A button for each command, which adds it where the preview has got to.
import icons { Icon }
import ../rules/drill { Drill }
import ../state/commands
import ../state/playback

pub view Palette() {
  <div class="drills" role="group" aria-label="Add a command">
    <span class="prompt">"Add at step {max(playback.step, 1)}"</span>
    for drill in Drill.all {
      <button class="ghost small" aria-label="Add {drill.label}" on.click={commands.add(drill)}>
        <DrillIcon drill={drill}/>{drill.label}
      </button>
    }
  </div>
}

pub view DrillIcon(drill: Drill) {
  <Icon
    name={match drill {
      :step_off => icons.footprints
      :left_wheel => icons.corner_up_left
      :right_wheel => icons.corner_up_right
      :mark_time => icons.arrow_up_down
      :step_short => icons.chevron_up
      :forward => icons.chevrons_up
      :halt => icons.hand
      :eyes_left | :eyes_right | :eyes_front => icons.eye
      :left_turn => icons.rotate_ccw
      :right_turn => icons.rotate_cw
    }}
  />
}
