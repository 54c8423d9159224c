// The toaster's timer, which runs a try from the lever to the pop.
import ./editor
import ./logbook
import ./playback
import ./rules/toasting { timer_seconds }
import ./rules/verdict { stars_for }
import ./sound
import ./tries

// This many of the toaster's seconds pass in each real one.
const toaster_speed = 30.0

task keep_toasting {
  run while tries.phase == :toasting

  var last_frame = await Window.next_frame(), seconds_due = 0.0
  loop {
    now = await Window.next_frame()

    // A hidden tab gets no frames, so a long gap counts as a short one.
    seconds_due += toaster_speed * min(now - last_frame, 250.0) / 1000.0
    last_frame = now
    toast_until(seconds_due.to_int_clamped())
  }
}

pub fn skip_to_pop() { toast_until(timer_seconds) }

fn toast_until(second: Int) {
  popped = tries.run_to(second) else return
  playback.slide_to(popped.seconds)
  logbook.note_result(editor.owner, popped)
  sound.pop(stars_for(popped, editor.load.par_seconds))
}
