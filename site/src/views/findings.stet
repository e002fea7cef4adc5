// What the rehearsal has turned up, with a way to see each thing and, where there is one, to mend
// it.
import icons { Icon }
import ../rules/hazards { Hazard, Trouble }
import ../rules/strides { Flag, runs_of, swap_partner }
import ../state/commands
import ../state/editor
import ../state/entries
import ../state/playback
import ../state/sections
import ./wording

pub view Findings() {
  live march = editor.rehearsal.march
  live review = editor.review

  <section class="findings" aria-label="Findings">
    if editor.cues.is_empty() {
      <h2>"No commands yet"</h2>
      <p class="muted">
        "Add "
        <b>"Step off"</b>
        " from the row under the track. Then click a later step, and add the next."
      </p>
    } else if @review.count == 0 {
      <h2 class="clear"><Icon name={icons.circle_check}/>"Ready for parade"</h2>
      <p class="muted">
        "Every command is obeyed, nobody meets an edge or a landmark, and nobody strides beyond a stated limit."
      </p>
    } else {
      <h2>"{@review.count.with_noun("thing", "things")} to put right"</h2>
    }
    <ul tabindex="-1">
      for flag in editor.rehearsal.flags { <Overstride flag={flag}/> }
      for i, hazard in @review.hazards key i {
        <OnTheGround
          what={name_of(hazard.trouble)}
          step={hazard.step}
          members={hazard.members}
          on.show={show(:hazard(hazard))}
        />
      }
      if @review.meeting is some(meeting) {
        <OnTheGround
          what="The column runs into itself"
          step={meeting.step}
          members={[meeting.ahead, meeting.behind]}
          on.show={show(:meeting(meeting.step))}
        />
      }
      for squeeze in @review.squeezes {
        <AboutCall position={squeeze.call}>
          "closes the ranks up to {squeeze.distance} cm on the inside."
        </AboutCall>
      }
      if @review.cut_short is some(cut) {
        <AboutCall position={cut.call}>
          "is cut short by the halt, at {cut.turned}° of its {cut.degrees}°."
        </AboutCall>
      }
      for miss in @review.misses {
        <AboutCall position={miss.call}>
          "misses its peg by {wording.meters(miss.distance)}."
        </AboutCall>
      }
      for unheeded in @march.unheeded key unheeded.call {
        <AboutCall position={unheeded.call}>
          "isn't obeyed, because {unheeded.objection.reason}."
        </AboutCall>
      }
      if @review.never_halts {
        <li><p><b>"The parade never halts."</b>" Add a halt where it should finish."</p></li>
      }
    </ul>
  </section>
}

view Overstride(flag: Flag) {
  live ranks = editor.plan.ranks
  live longest = editor.rehearsal.longest

  limit = @ranks.members[flag.member].limit else return

  <li class="too-long">
    <p>
      <b>{flag.name}</b>
      " strides up to {@longest[flag.member]} cm on {wording.steps(runs_of(flag.steps))}, against a limit of {limit} cm."
    </p>
    <div class="remedies">
      <button class="small" aria-label="Show {flag.name}" on.click={show(:overstride(flag))}>
        "Show"
      </button>
      if swap_partner(@ranks, @longest, flag.member) is some(other) {
        <button
          class="small"
          on.click={editor.change(plan => plan.ranks.members.swap(flag.member, other))}
        >
          <Icon name={icons.arrow_left_right}/>"Swap with {@ranks.name_of(other)}"
        </button>
      } else if limit < editor.plan.pace.stride {
        <small>"Shorten the pace, under Ranks."</small>
      } else {
        <small>"Widen the wheel, or step short into it."</small>
      }
    </div>
  </li>
}

type Finding = overstride(Flag) | hazard(Hazard) | meeting(step: Int)

// A typed number may move the finding, so it's looked for again once that's entered. If it has been
// put right, this goes to where it was.
fn show(finding: Finding) {
  entries.enter()
  match finding {
    :overstride(shown) => go_to_worst_stride(shown)
    :hazard(shown) => {
      now = editor.review.hazards.filter(it => it.trouble == shown.trouble)
      go_to((now.first_where(it => it.members == shown.members) else shown).step, none)
    }
    :meeting(shown_on) => go_to(editor.review.meeting?.step else shown_on, none)
  }
}

fn show_call(shown_at: Size) {
  position = entries.enter_and_find(shown_at)
  go_to(editor.plan.track.calls[position].step, position)
}

// If a wheel is the cause, that's chosen too, so that it can be widened on the spot.
fn go_to_worst_stride(shown: Flag) {
  flag = editor.rehearsal.flags.first_where(it => it.member == shown.member)
    else return go_to(shown.steps[0], none)

  (march, ranks) = (editor.rehearsal.march, editor.plan.ranks)
  step = flag.steps.min_by(step => -march.stride(ranks, flag.member, step)) else return
  across = march.station(ranks, flag.member, step).across
  cause = march.bends.first_where(bend => {
    bend.outward(across) > 0 and march.is_wheeling_in(bend, ranks, flag.member, step)
  })

  go_to(step, cause?.call)
}

fn go_to(step: Int, call: Size?) {
  sections.open(:rehearsal)
  if call is some(position) { commands.choose(position) }
  playback.stop_at(step)
}

fn name_of(trouble: Trouble) -> Text {
  match trouble {
    :off_the_square => "Off the square"
    :runs_into(kind) => "Into the {kind.label.lower_ascii()}"
  }
}

view OnTheGround(what: Str, step: Int, members: [Size], on.show) {
  live when = if step == 0 { "when formed up" } else { "on step {step}" }

  <li>
    <p>
      <b>"{what} {@when}:"</b>
      " {wording.some_of(editor.plan.ranks, members)}."
    </p>
    <div class="remedies">
      <button class="small" aria-label="Show {what} {@when}" on.click={on.show()}>"Show"</button>
    </div>
  </li>
}

view AboutCall(position: Size, children: view()) {
  cue = editor.cues.get(position) else return

  <li>
    <p><b>"{cue.drill.label} on step {cue.step} "</b>children()</p>
    <div class="remedies">
      <button class="small" aria-label="Show step {cue.step}" on.click={show_call(position)}>
        "Show"
      </button>
    </div>
  </li>
}
