// What the marshal says, and when.
import ./drill { Drill, Foot, foot_of }
import ./track { Call, Track }

// One command in the marshal's own words. `position` is its place among the track's calls.
pub data Cue {
  key position: Size,
  drill: Drill,
  warning: Text,
  warning_step: Int,
  word: Text,
  step: Int,
  foot: Foot,
  last_step: Int,
}

// The track, the caption, the voice and the calling card are all drawn from these.
pub fn cues_of(track: Track) -> List<Cue> {
  claim result.size == track.calls.size
  claim every i in 0..result.size {
    (cue, rule) = (result[i], track.tradition.rule(track.calls[i].drill))
    cue.drill == track.calls[i].drill
      and cue.step == track.calls[i].step
      and (if rule.footing == :left { cue.foot == :left })
      and (if rule.footing == :right { cue.foot == :right })
      and cue.step - cue.warning_step == rule.warning_steps
      and cue.warning_step >= 1
  }

  claim every i in 1..result.size { result[i - 1].step < result[i].warning_step }

  List.filled_by(track.calls.size, position => cue_for(track, position, track.calls[position]))
}

// A word that's been left blank would put an empty line on the card, so the drill's name stands in.
fn cue_for(track: Track, position: Size, call: Call) -> Cue {
  rule = track.tradition.rule(call.drill)
  Cue {
    position,
    drill: call.drill,
    warning: rule.warning,
    warning_step: call.opens(track.tradition),
    word: if rule.word.is_blank() { call.drill.label } else { rule.word },
    step: call.step,
    foot: foot_of(call.step),
    last_step: call.closes(track.tradition),
  }
}

// The word hangs in the air for two more steps, unless the next warning cuts in.
pub fn heard_at(cues: [Cue], step: Int) -> Cue? {
  cues.last_where(cue => cue.warning_step <= step <= cue.step + 2)
}

// What the marshal begins to say as this step lands.
pub fn spoken_on(cues: [Cue], step: Int) -> Text? {
  cue = try heard_at(cues, step)
  if step == cue.warning_step { return cue.warning }
  if step == cue.step { cue.word } else { none }
}
