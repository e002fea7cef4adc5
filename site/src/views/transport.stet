// The buttons that start, stop and wind the preview.
import icons { Icon }
import ../state/editor
import ../state/playback { Speed }
import ../state/sound
import ./wording

pub view Transport() {
  live elapsed = wording.clock(editor.plan.pace.seconds(playback.step))
  live total = wording.clock(editor.plan.pace.seconds(playback.last_step))

  // A typed wait can lengthen the march, but the slider keeps its scale while it's held.
  var held_end: Int? = none

  <div class="transport">
    <button class="primary play" on.click={playback.play_or_pause()}>
      if playback.is_playing {
        <Icon name={icons.pause}/>"Pause"
      } else {
        <Icon name={icons.play}/>"Rehearse"
      }
    </button>
    <div class="winding">
      <button
        class="ghost icon"
        aria-label="Back to the start"
        data-tip="Back to the start"
        on.click={playback.stop_at(0)}
      >
        <Icon name={icons.skip_back}/>
      </button>
      <button
        class="ghost icon"
        aria-label="One step back"
        data-tip="One step back"
        on.click={playback.stop_at(playback.step - 1)}
      >
        <Icon name={icons.chevron_left}/>
      </button>
      <button
        class="ghost icon"
        aria-label="One step on"
        data-tip="One step on"
        on.click={playback.stop_at(playback.step + 1)}
      >
        <Icon name={icons.chevron_right}/>
      </button>
    </div>
    <input
      type="range"
      aria-label="Step"
      min="0"
      max={@held_end else playback.last_step}
      value={playback.step}
      on.input={playback.stop_at(value)}
      on.pointerdown={
        if event.button == 0 { @held_end = playback.last_step }
        playback.enter_in_place()
      }
      on.pointerup={@held_end = none}
      on.pointercancel={@held_end = none}
    />
    <p class="position">
      <b>"Step {playback.step}"</b>" of {playback.last_step} · {@elapsed} / {@total}"
    </p>
    <label class="pegging" data-tip="Fix the route to the ground, and have the steps follow">
      <input
        type="checkbox"
        checked={editor.plan.is_pegged()}
        on.change={editor.set_pegged(checked)}
      />
      "Peg the route"
    </label>
    <button class="ghost" aria-pressed={sound.is_on} on.click={sound.toggle()}>
      <Icon name={if sound.is_on { icons.volume_2 } else { icons.volume_x }}/>"Drum and voice"
    </button>
    <div class="segmented" role="group" aria-label="Speed">
      for speed in Speed.all {
        <button aria-pressed={speed == playback.speed} on.click={playback.set_speed(speed)}>
          {speed.label}
        </button>
      }
    </div>
  </div>
}
