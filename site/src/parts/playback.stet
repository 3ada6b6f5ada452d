// Steps from stage 0 to the last, until it's stopped at one.
const pace = 900ms

pub helper playback(last: Size) {
  var is_playing = not Window.matches_media("(prefers-reduced-motion: reduce)")
  pub var stage: Size = if @is_playing { 0 } else { last }
  var replays = 0

  task play {
    run while @is_playing
    restart on @replays

    while @stage < last {
      await sleep(pace)
      @stage += 1
    }
  }

  pub fn replay() { (@stage, @is_playing, @replays) = (0, true, @replays + 1) }
  pub fn stop_at(chosen: Size) { (@stage, @is_playing) = (chosen, false) }
}
