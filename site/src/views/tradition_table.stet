// The marshal's own words and timing for each command.
import fields
import extra/data_table { column }
import ../rules/drill { Drill }
import ../rules/tradition { Footing, Preset, Rule }
import ../state/choice
import ../state/editor
import ../state/rule_book
import ./palette { DrillIcon }

data Line { drill: Drill }
Line is fields.Fields

pub view TraditionTable() {
  live columns = [
    column("drill", "Command", sortable: false),
    column("warning", "Warning", has_data: false),
    column("word", "Word", has_data: false),
    column("footing", "Word falls on", has_data: false),
    column("warning_steps", "Warn ahead by", has_data: false),
    column("run_on_steps", "Then run on for", has_data: false),
  ]
  live lines = Drill.all.map(drill => Line { drill })
  live rules = data_table.table(@lines, line => line.drill.name, @columns, is_paged: false)

  <div class="sheet-of-work">
    <data_table.Table table={@rules} label="Rules of the tradition" class="rule-book">
      view cell(line, field) { <RuleCell drill={line.drill} field={field}/> }
    </data_table.Table>
  </div>
}

view RuleCell(drill: Drill, field: Str) {
  live rule = editor.plan.track.tradition.rule(drill)

  fn set(changed: Rule) { rule_book.set_rule(drill, changed) }
  fn reword(changed: Rule) {
    rule_book.set_rule(drill, changed, group: "{field} {drill.name}")
  }

  match field {
    "drill" => <span class="drill"><DrillIcon drill={drill}/>{drill.label}</span>
    "warning" => <input
      class="warning-words"
      aria-label="Warning for {drill.label}"
      maxlength="60"
      value={@rule.warning}
      on.input={reword(Rule { ..@rule, warning: value })}
    />
    "word" => <input
      class="word"
      aria-label="Word for {drill.label}"
      maxlength="20"
      value={@rule.word}
      on.input={reword(Rule { ..@rule, word: value })}
    />
    "footing" => <select
      class={@rule.footing.name}
      aria-label="Foot for {drill.label}"
      value={@rule.footing}
      on.change={set(Rule { ..@rule, footing: value })}
    >
      for footing in Footing.all { <option value={footing.name}>{footing.label}</option> }
    </select>
    "warning_steps" => <StepCount
      label="Steps of warning for {drill.label}"
      count={@rule.warning_steps}
      least={1}
      most={8}
      on.choose={set(Rule { ..@rule, warning_steps: value })}
    />
    _ if drill == :step_off => <span class="muted">"Moves on the word"</span>
    else => <StepCount
      label="Steps to run on for {drill.label}"
      count={@rule.run_on_steps}
      least={0}
      most={4}
      on.choose={set(Rule { ..@rule, run_on_steps: value })}
    />
  }
}

view StepCount(label: Str, count: Int, least: Int, most: Int, on.choose: Int) {
  <select aria-label={label} value={count} on.change={on.choose(value)}>
    for choice in least..=most {
      <option value={choice}>{choice.with_noun("step", "steps")}</option>
    }
  </select>
}

pub view TraditionNotes() {
  <section>
    <h2>"Your tradition"</h2>
    <p>
      "Each command has a " <i>"warning"</i> ", and then a " <b>"word"</b>
      " that falls on one foot. After the word, the ranks can run on for a step or more before they act."
    </p>
    <p class="muted">
      if editor.plan.is_pegged() {
        "When you change a rule, the commands move earlier or later to keep to the pegged route."
      } else {
        "When you change a rule, any command that no longer fits moves later, to the first step that suits it."
      }
    </p>
  </section>
  <section>
    <h2>"Start again from"</h2>
    <div class="row">
      for preset in Preset.all {
        <button on.click={rule_book.adopt(preset.tradition())}>{preset.label}</button>
      }
    </div>
    <p class="muted">
      "These are only a starting point. Check them against your own drill manual."
    </p>
  </section>
}
