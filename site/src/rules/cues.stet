// What the marshal says, and when.
import ./drill { Drill, Foot, foot_of }
import ./track { Call, Track }

// One command in the marshal's own words. `position` is its place among the track's calls. On
// the card, he counts the steps from his last word up to `warning_count` and then to `word_count`.
pub data Cue {
  key position: Size,
  drill: Drill,
  warning: Text,
  warning_step: Int,
  word: Text,
  step: Int,
  foot: Foot,
  last_step: Int,
  warning_count: Int,
  word_count: Int,
}

// The track, the caption, the voice and the calling card are all drawn from these.
pub fn cues_of(track: Track) -> List<Cue> {
  claim result.size == track.calls.size
  claim every i in 0..result.size {
    (cue, rule) = (result[i], track.tradition.rule(track.calls[i].drill))
    cue.drill == track.calls[i].drill
      and cue.step == track.calls[i].step
      and (if rule.footing == :left { cue.foot == :left })
      and (if rule.footing == :right { cue.foot == :right })
      and cue.step - cue.warning_step == rule.warning_steps
      and cue.warning_step >= 1
  }

  claim every i in 1..result.size { result[i - 1].step < result[i].warning_step }

  // The foot that's shown is the one that lands, even for a command that may fall on either.
  claim every cue in result { (cue.foot == :left) == (cue.step % 2 == 1) }

  // The words are the tradition's, and the command lasts until its run-on is over.
  claim every i, cue in result {
    rule = track.tradition.rule(cue.drill)
    cue.position == i
      and cue.warning == rule.warning
      and (if rule.word.is_blank() { cue.word == cue.drill.label } else { cue.word == rule.word })
      and cue.last_step == cue.step + rule.run_on_steps
  }

  // A marshal who counts as the card says gives each warning and each word on its step.
  claim every i, cue in result {
    last_word = if i == 0 { 0 } else { result[i - 1].step }
    last_word + cue.warning_count == cue.warning_step
      and last_word + cue.word_count == cue.step
      and 1 <= cue.warning_count < cue.word_count
  }

  List.filled_by(track.calls.size, position => cue_for(track, position, track.calls[position]))
}

// A word that's been left blank would put an empty line on the card, so the drill's name stands in.
fn cue_for(track: Track, position: Size, call: Call) -> Cue {
  rule = track.tradition.rule(call.drill)
  last_word = track.word_before(position)
  Cue {
    position,
    drill: call.drill,
    warning: rule.warning,
    warning_step: call.opens(track.tradition),
    word: if rule.word.is_blank() { call.drill.label } else { rule.word },
    step: call.step,
    foot: foot_of(call.step),
    last_step: call.closes(track.tradition),
    warning_count: call.opens(track.tradition) - last_word,
    word_count: call.step - last_word,
  }
}

// The word hangs in the air for two more steps, unless the next warning cuts in.
pub fn heard_at(cues: [Cue], step: Int) -> Cue? {
  cues.last_where(cue => cue.warning_step <= step <= cue.step + 2)
}

// What the marshal begins to say as this step lands.
pub fn spoken_on(cues: [Cue], step: Int) -> Text? {
  cue = try heard_at(cues, step)
  if step == cue.warning_step { return cue.warning }
  if step == cue.step { cue.word } else { none }
}

// However close the commands come, no warning or word is drowned out by another, and nothing is
// said on any other step.
pub proof fn each_word_is_heard(track: Track, step: Int) {
  spec cues = cues_of(track)
  claim every cue in cues {
    (if cue.warning_step <= step <= cue.step { heard_at(cues, step) == cue })
      and (if step == cue.warning_step { spoken_on(cues, step) == cue.warning })
      and (if step == cue.step { spoken_on(cues, step) == cue.word })
  }

  claim if spoken_on(cues, step) is not none {
    any cue in cues { step == cue.warning_step or step == cue.step }
  }
}
