// The details of the command that's chosen.
import icons { Icon }
import ../rules/bend { Bend }
import ../rules/cues { Cue }
import ../rules/strides { paces_in, strides_in }
import ../rules/track { Wheel }
import ../rules/waits { wait_of }
import ../state/choice
import ../state/commands
import ../state/editor
import ./number_field { NumberField, StepField }
import ./slider { Slider }
import ./wording

pub view Inspector(cue: Cue) {
  live march = editor.rehearsal.march

  <section class="inspector {cue.foot.name}" aria-label="Chosen command">
    <header>
      <h2>"{cue.position + 1}. {cue.drill.label}"</h2>
      <button
        class="ghost icon small"
        aria-label="Remove this command"
        data-tip="Remove"
        on.click={commands.remove(cue.position)}
      >
        <Icon name={icons.trash_2}/>
      </button>
      <button class="ghost icon small" aria-label="Close" on.click={choice.close_keeping_typed()}>
        <Icon name={icons.x}/>
      </button>
    </header>
    <p class="timing">
      <i>"{cue.warning}…"</i>" on step {cue.warning_step}, then "<b>{cue.word}</b>
      " on the "<span class="on-foot">"{cue.foot.name} foot"</span>"."
    </p>
    if @march.objection_to(cue.position) is some(objection) {
      <p class="alert danger">"This isn't obeyed, because {objection.reason}."</p>
    }
    <div class="moving">
      // There's one field for every command, so it keeps the focus as its command passes another.
      <label>
        "On step" <StepField key="chosen" class="number" step={cue.step} inputmode="numeric"/>
      </label>
      <button class="small" on.click={commands.nudge(cue.position, :earlier)}>"Earlier"</button>
      <button class="small" on.click={commands.nudge(cue.position, :later)}>"Later"</button>
    </div>
    <label>
      <input
        type="checkbox"
        checked={choice.shifts_later}
        on.change={choice.set_shifts_later(checked)}
      />
      "Later commands move with it"
    </label>
    if wait_of(editor.rehearsal, cue.position) is some(seconds) {
      <label class="waiting">
        "Wait in seconds"
        <NumberField class="number" field={:wait} shown="{seconds}" inputmode="numeric"/>
      </label>
    }
    if cue.drill.is_wheel() {
      <WheelFields position={cue.position} wheel={editor.plan.track.calls[cue.position].wheel}/>
      if @march.bend_of(cue.position) is some(bend) { <WheelStrides bend={bend}/> }
    }
  </section>
}

view WheelFields(position: Size, wheel: Wheel) {
  <Slider
    label="Turn through"
    reading="{wheel.degrees}°"
    number={wheel.degrees}
    least={15}
    most={180}
    by_steps_of={5}
    on.slide={commands.set_wheel(position, Wheel { ..wheel, degrees: value })}
  />
  <Slider
    label="Inside file's radius"
    reading={wording.meters(F64(wheel.inside_radius))}
    number={wheel.inside_radius}
    least={50}
    most={1500}
    by_steps_of={10}
    on.slide={commands.set_wheel(position, Wheel { ..wheel, inside_radius: value })}
  />
}

view WheelStrides(bend: Bend) {
  (march, ranks) = (editor.rehearsal.march, editor.plan.ranks)
  strides = strides_in(march, ranks, bend) else return
  paces = paces_in(march, ranks, bend) else return
  pace = if paces.least == paces.most { "{paces.most}" } else { "{paces.least}–{paces.most}" }

  <dl class="wheel-strides">
    <div><dt>"Shortest stride"</dt><dd>"{strides.least} cm"</dd></div>
    <div><dt>"Pace"</dt><dd>"{pace} cm"</dd></div>
    <div><dt>"Longest stride"</dt><dd>"{strides.most} cm"</dd></div>
  </dl>
}
