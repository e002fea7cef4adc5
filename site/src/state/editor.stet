// The plan that's being worked on, which is saved in the browser.
import storage
import ../rules/cues { cues_of }
import ../rules/example
import ../rules/rehearsal { Rehearsal }

live store = storage.slot("parade", example.memorial_parade())

pub live plan = @store.value
pub live rehearsal = Rehearsal(@plan)
pub live cues = cues_of(@plan.track)
