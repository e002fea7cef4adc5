// Saving the plan as a file, and putting another in its place.
import browser
import json
import widgets/dialog
import widgets/toasts
import ../rules/plan { Plan }
import ../rules/track_edits
import ./editor
import ./playback

pub fn download() {
  name = if editor.plan.title.is_blank() { "Parade" } else { editor.plan.title.trim() }
  Files.download(File([json.encode(editor.plan)], "{name}.json"))
}

// A file whose commands break the tradition's rules doesn't decode, so it can't get in.
pub action open(file: File) {
  queue if running

  text = await Files.read_text(file) else ""
  plan = json.try_decode<Plan>(text)
    else return toasts.show("That file isn't a parade that this page can read.", kind: :error)

  switch_to(:parade(plan), "Open this parade?")
}

// An empty track keeps the rest of the plan, which another tab can change while the question is
// open.
pub type Replacement = parade(Plan) | empty_track

pub action switch_to(replacement: Replacement, question: Text) {
  skip if running

  detail = "It takes the place of the one that you have now. Undo can bring that back for a while, but save it to a file first if you want to keep it."
  if not await dialog.confirm(question, detail: detail, accept: "Replace") { return }
  editor.replace_plan(match replacement {
    :parade(plan) => plan
    :empty_track => track_edits.cleared(editor.plan)
  })

  playback.stop_at(0)
}
