// The pace, and the shape of the column.
import ../rules/march { Pace }
import ../rules/ranks { most_files }
import ../state/editor
import ./slider { Slider }

fn set_pace(what: Str, pace: Pace) { editor.change(plan => plan.pace = pace, group: Text(what)) }

pub view PaceFields() {
  live pace = editor.plan.pace

  <section>
    <h2>"Pace"</h2>
    <Slider
      label="Steps a minute"
      reading="{@pace.cadence}"
      number={@pace.cadence}
      least={50}
      most={140}
      on.slide={set_pace("cadence", Pace { ..@pace, cadence: value })}
    />
    <Slider
      label="Stride"
      reading="{@pace.stride} cm"
      number={@pace.stride}
      least={30}
      most={90}
      on.slide={set_pace("stride", Pace { ..@pace, stride: value })}
    />
    <Slider
      label="Short step"
      reading="{@pace.short_stride()} cm"
      number={@pace.short_percent}
      least={30}
      most={90}
      on.slide={set_pace("short step", Pace { ..@pace, short_percent: value })}
    />
  </section>
}

pub view ColumnFields() {
  live ranks = editor.plan.ranks

  <section>
    <h2>"Column"</h2>
    <Slider
      label="Marchers abreast"
      reading="{@ranks.files}"
      number={@ranks.files}
      least={1}
      most={most_files}
      on.slide={editor.change(plan => plan.ranks.files = value, group: "files")}
    />
    <Slider
      label="Between files"
      reading="{@ranks.interval} cm"
      number={@ranks.interval}
      least={60}
      most={200}
      by_steps_of={5}
      on.slide={editor.change(plan => plan.ranks.interval = value, group: "interval")}
    />
    <Slider
      label="Between ranks"
      reading="{@ranks.distance} cm"
      number={@ranks.distance}
      least={60}
      most={200}
      by_steps_of={5}
      on.slide={editor.change(plan => plan.ranks.distance = value, group: "distance")}
    />
  </section>
}
