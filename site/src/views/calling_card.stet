// The card that the marshal carries on parade.
import icons { Icon }
import ../rules/cues { Cue }
import ../rules/strides { runs_of }
import ../rules/vector { compass_point }
import ../rules/waits { wait_of }
import ../state/editor
import ./call_pins { Pin, with_pins }
import ./drawing
import ./origin { Origin, with_origin }
import ./wording

// In seconds. A shorter wait is easy to count.
const least_wait_given = 10

pub view CardDesk() {
  <div class="desk"><CallingCard/></div>
  <aside class="sidebar">
    <section>
      <h2>"Calling card"</h2>
      <label>
        "Name of the parade"
        <input maxlength="80" value={editor.plan.title} on.input={retitle(value)}/>
      </label>
      <button class="primary" on.click={Window.print()}>
        <Icon name={icons.printer}/>"Print the card"
      </button>
      <p class="muted">
        "To use it, count from the step after your last word. Begin the warning on the first number, and give the word on the second. A wait is the time from your last word to that one."
      </p>
    </section>
  </aside>
}

fn retitle(title: Str) { editor.change(plan => plan.title = title, group: "title") }

pub view CallingCard() {
  live plan = editor.plan

  <article class="calling-card light" aria-label="Calling card">
    <header>
      <h2>
        if @plan.title.is_blank() { "Calling card" } else { "{@plan.title}" }
      </h2>
      <p class="particulars">
        "{@plan.ranks.members.size} on parade, {@plan.ranks.abreast()} abreast, facing {compass_point(F64(@plan.square.bearing))}"
        " · {@plan.pace.cadence} steps a minute · {@plan.pace.stride} cm stride"
      </p>
    </header>
    <Sketch/>
    if editor.cues.any(cue => @plan.peg_of(cue.position) is not none) {
      <p class="measuring">
        "Measure from Corner {@plan.square.origin() + 1}, which is marked on the map, to find each peg."
      </p>
    }
    if editor.cues.is_empty() {
      <p class="particulars">"There are no commands on the track yet."</p>
    } else {
      <p class="legend" aria-hidden="true">
        <span>"Boxes count steps from the last word"</span><span>"Foot and step"</span>
      </p>
    }
    <ol>
      for cue in editor.cues {
        <CardLine cue={cue}/>
      }
    </ol>
    <Cautions/>
  </article>
}

view CardLine(cue: Cue) {
  live march = editor.rehearsal.march

  <li class={cue.foot.name}>
    if wait_of(editor.rehearsal, cue.position) is some(seconds) and seconds >= least_wait_given {
      <p class="wait">"Wait {wording.clock(seconds)}"</p>
    }
    <span class="ordinal">{cue.position + 1}</span>
    <p class="spoken">
      <span class="count">{cue.warning_count}</span>" "<i>"{cue.warning}…"</i>" "
      <span class="count">{cue.word_count}</span>" "<b>{cue.word}</b>
    </p>
    <p class="remark">
      if @march.objection_to(cue.position) is some(objection) {
        <strong>"Not obeyed: {objection.reason}"</strong>
      } else if @march.bend_of(cue.position) is some(bend)
          and editor.plan.track.calls.get(cue.position) is some(call) {
        "{bend.degrees}° {bend.side.name}, inside radius {wording.meters(F64(call.wheel.inside_radius))}"
        if editor.review.cut_short is some(cut) and cut.call == cue.position {
          ". "<strong>"Cut short at {cut.turned}°"</strong>
        }
      }
    </p>
    <p class="footing"><b>{cue.foot.label}</b>" "<span>{cue.step}</span></p>
    if editor.plan.peg_of(cue.position) is some(peg) {
      offset = editor.plan.square.measure(peg)
      <p class="chalk">
        "Peg {wording.east_or_west(offset.x)}, {wording.south_or_north(offset.y)}"
      </p>
    }
    if editor.review.misses.first_where(it => it.call == cue.position) is some(miss) {
      <p class="missed">
        "{cue.drill.label} on step {cue.step} misses its peg by {wording.meters(miss.distance)}."
      </p>
    }
  </li>
}

// The route in outline, which takes little ink.
view Sketch() {
  live rehearsal = editor.rehearsal
  live ground = @rehearsal.bounds().padded(60.0)
  live pin_scale = drawing.label_scale(@ground) * 1.8
  live marked = with_origin(@ground, editor.plan.square, @pin_scale)
  live frame = with_pins(@marked, @rehearsal, editor.cues, @pin_scale)
  live route = List.filled_by(@rehearsal.march.beats.size, step => @rehearsal.front(step).spot)

  <svg viewBox={drawing.view_box(@frame)} role="img" aria-label="The route">
    <path class="outline" d={drawing.outline(editor.plan.square)}/>
    for i, landmark in editor.plan.square.landmarks key i {
      <g transform={drawing.placed(landmark.at.spot())}>
        <circle class="outline" r={landmark.radius}/>
        if landmark.kind is :memorial | :dais {
          <text font-size={115.0 * drawing.label_scale(@frame)} dy="0.35em">
            {landmark.kind.label}
          </text>
        }
      </g>
    }
    <path class="route" d={drawing.line_through(@route)}/>
    <Origin square={editor.plan.square} scale={@pin_scale}/>
    for cue in editor.cues {
      <Pin rehearsal={@rehearsal} cues={editor.cues} cue={cue} scale={@pin_scale}/>
    }
  </svg>
}

// A card that's printed too soon says what was still wrong.
view Cautions() {
  live others = editor.review.count - editor.rehearsal.flags.size

  for flag in editor.rehearsal.flags {
    <p class="caution">
      <b>{flag.name}</b>" is asked for too long a stride on {wording.steps(runs_of(flag.steps))}."
    </p>
  }
  if @others > 0 {
    <p class="caution">
      "The rehearsal found {@others.with_noun("fault", "faults")} in the route or the commands."
    </p>
  }
}
