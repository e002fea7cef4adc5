// The track of steps, with the commands along it.
import ../rules/cues { Cue }
import ../state/editor
import ../state/playback
import ./track_lanes { Footprints, StrainBands, WheelBands, left_edge, step_under, step_width }

pub view TrackStrip() {
  live march = editor.rehearsal.march
  live length = max(playback.last_step, 60)

  var scrolled = 0

  // The track is as wide as the window. It turns the page a little early, to show what's coming.
  task follow_the_march {
    restart on playback.step

    (x, width) = (left_edge(playback.step), Window.size().0)
    if not (@scrolled <= x <= @scrolled + width * 4 / 5) {
      Window.scroll("track", max(0, x - width / 5), 0)
    }
  }

  <div
    id="track"
    class="track"
    role="group"
    aria-label="Track of steps"
    on.scroll={@scrolled = event.left.to_int_clamped()}
  >
    <div
      class="lanes"
      style.width="{@length * step_width}px"
      on.click={playback.stop_at(step_under(event.x))}
    >
      <div
        class="playhead"
        style.translate="{((playback.time - 1.0) * F64(step_width)).round()}px"
      ></div>
      <div class="calls">
        for cue in editor.cues { <Chip cue={cue}/> }
      </div>
      <Footprints march={@march} length={@length}/>
      <WheelBands march={@march} column_length={editor.plan.ranks.length()}/>
      <StrainBands flags={editor.rehearsal.flags}/>
    </div>
  </div>
}

// A command covers its warning, its word, and the steps that run on after it.
view Chip(cue: Cue) {
  <button
    id="call-{cue.position}"
    class="plain chip-call {cue.foot.name}"
    class.unheeded={editor.rehearsal.march.objection_to(cue.position) is not none}
    aria-label="{cue.drill.label}, step {cue.step}, {cue.foot.name} foot"
    style.left="{left_edge(cue.warning_step)}px"
    style.width="{(cue.last_step - cue.warning_step + 1) * step_width}px"
  >
    <span class="title">{cue.drill.label}</span>
    <span class="lead" style.width="{(cue.step - cue.warning_step) * step_width}px">
      {cue.warning}
    </span>
    <span class="pin">{cue.foot.letter}</span>
  </button>
}
