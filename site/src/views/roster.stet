// The members in their places, as they'd look from behind with the front rank at the top.
import icons { Icon }
import ../rules/ranks { Member, Ranks, most_members }
import ../state/choice
import ../state/editor
import ../state/playback
import ./number_field { NumberField }

live swapping = choice.swap?.member

pub view Roster() {
  live ranks = editor.plan.ranks

  // After any change, that place may hold someone else.
  task forget_swap {
    restart on @ranks

    if choice.swap?.ranks != @ranks { choice.forget_swap() }
  }

  <div class="sheet-of-work" on.keydown.escape={choice.forget_swap()}>
    <header>
      <hgroup>
        <h2>
          "{@ranks.members.size.with_noun("marcher", "marchers")} in {@ranks.rank_count().with_noun("rank", "ranks")}"
        </h2>
        <p role="status">
          if @swapping is some(first) and first < @ranks.members.size {
            "Now choose who changes places with {@ranks.name_of(first)}."
          } else {
            "The front rank is at the top. Each bar is the stride on this step, and its mark is the stated limit."
          }
        </p>
      </hgroup>
      <button disabled={@ranks.members.size == most_members} on.click={add_member()}>
        <Icon name={icons.user_plus}/>"Add a marcher"
      </button>
    </header>
    <div
      class="formation"
      style.grid-template-columns="repeat({@ranks.files}, minmax(var(--least-card), 18rem))"
    >
      for index, member in @ranks.members key index { <MemberCard index={index} member={member}/> }
    </div>
  </div>
}

fn add_member() {
  editor.change(plan => plan.ranks.members.push(Member { name: "" }))
  Window.focus("name-{editor.plan.ranks.members.size - 1}")
}

fn choose_to_swap(index: Size) {
  first = choice.swap?.member else return choice.begin_swap(index)
  choice.forget_swap()
  editor.change(plan => plan.ranks.members.swap(first, index))
}

// Everyone else keeps their place, since closing up would put most of them in another file.
fn remove_member(index: Size) {
  editor.change(plan => _ = plan.ranks.members.swap_remove(index))
}

fn rename(index: Size, name: Str) {
  editor.change(plan => plan.ranks.members[index].name = name, group: "name {index}")
}

view MemberCard(index: Size, member: Member) {
  live ranks = editor.plan.ranks

  longest = editor.rehearsal.longest.get(index) else return
  name = @ranks.name_of(index)
  place = @ranks.place_name(index)

  <div
    class="member"
    class.over={not @ranks.is_within_limit(index, longest)}
    class.swapping={@swapping == index}
  >
    <input
      id="name-{index}"
      class="name"
      aria-label="Name, {place}"
      placeholder={place}
      maxlength="60"
      value={member.name}
      on.input={rename(index, value)}
    />
    <button
      class="ghost icon small"
      aria-label="Swap {name}"
      data-tip="Change places"
      aria-pressed={@swapping == index}
      on.click={choose_to_swap(index)}
    >
      <Icon name={icons.arrow_left_right}/>
    </button>
    <button
      class="ghost icon small"
      aria-label="Remove {name}"
      data-tip="Remove, and fill the gap from the rear"
      disabled={@ranks.members.size == 1}
      on.click={remove_member(index)}
    >
      <Icon name={icons.x}/>
    </button>
    <div class="strides">
      <label>
        "Limit"
        <NumberField
          class="number"
          field={:limit(index)}
          shown={member.limit.map(limit => "{limit}") else ""}
          inputmode="numeric"
          aria-label="Stride limit for {name}"
          placeholder="none"
        />
        "cm"
      </label>
      <span class="needed">"needs {longest} cm"</span>
    </div>
    <Gauge
      stride={editor.rehearsal.march.stride(@ranks, index, playback.step)}
      limit={member.limit}
    />
  </div>
}

// The stride at the preview's step, on a scale of 150 cm, with a mark at the limit.
view Gauge(stride: Int, limit: Int?) {
  <div class="gauge" aria-hidden="true">
    <span class="stride" style.width="{min(stride * 2 / 3, 100)}%"></span>
    if limit is some(most) { <span class="limit" style.left="{most * 2 / 3}%"></span> }
  </div>
}
