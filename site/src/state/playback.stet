// How far the preview has marched.
import ./editor
import ./entries

pub table Speed | label: Str | factor: F64 {
  half          | "½×"       | 0.5
  real          | "1×"       | 1.0
  double        | "2×"       | 2.0
}

pub var is_playing = false
pub var speed = Speed.real

// This counts steps. An edit can cut the march short and leave it past the end.
var clock = 0.0

pub live last_step = editor.rehearsal.march.last_step()
pub live time = min(@clock, F64(@last_step))
pub live step = @time.floor().to_int_clamped()
pub live beat = editor.rehearsal.march.beats[@step]

pub fn seek(to: Int) { @clock = F64(to.clamp(0, @last_step)) }
pub fn pause() { @is_playing = false }
pub fn set_speed(chosen: Speed) { @speed = chosen }

// Entering a step or a wait would otherwise stop the preview at its command.
pub fn enter_in_place() {
  before = (@clock, @is_playing)
  entries.enter()
  (@clock, @is_playing) = before
}

pub fn stop_at(to: Int) {
  enter_in_place()
  pause()
  seek(to)
}

pub fn play_or_pause() {
  enter_in_place()
  if @is_playing { return pause() }
  if @step == @last_step { seek(0) }
  @is_playing = true
}

task march_on {
  run while @is_playing

  var last_frame = await Window.next_frame()
  while @step < @last_step {
    now = await Window.next_frame()

    // A hidden tab gets no frames, so a long gap counts as a short one.
    minutes = min(now - last_frame, 250.0) / 60_000.0
    last_frame = now

    // However slow the frame, it takes one step at most, so that every step is sounded.
    @clock = @time + min(minutes * F64(editor.plan.pace.cadence) * @speed.factor, 1.0)
  }

  // This isn't `stop_at`, since a number may be half typed.
  pause()
  seek(@last_step)
}
