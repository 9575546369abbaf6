// Plays the coin's flight a frame at a time, with its knocks, and lands it at the end.
import browser
import ./game
import ./knocks
import ./replay
import ./toss { Toss }

// A hidden tab gets no frames, so a longer gap than this counts as this long.
const longest_frame_ms = 100.0

pub var is_slow_motion = true
var seconds_played = 0.0

pub live toss = Toss(game.surface, game.launch)

// The moment of the toss that the stage shows.
pub live time = match game.phase {
  :ready | :scattered(_) => 0.0
  :tumbling(_) => @seconds_played
  :landed(_) => replay.end_time(@toss)
}

pub fn toggle_slow_motion() { @is_slow_motion = not @is_slow_motion }

task tumble {
  run while game.is_tumbling

  @seconds_played = 0.0
  var last_frame = await Window.next_frame()
  while @time < replay.end_time(@toss) {
    now = await Window.next_frame()
    rate = if @is_slow_motion { replay.slow_motion_rate(@toss, @time) } else { 1.0 }
    later = @time + min(now - last_frame, longest_frame_ms) / 1000.0 * rate
    if replay.hardest_bounce(@toss, @time, later) is some(hardness) {
      knocks.play(game.surface, hardness)
    }

    @seconds_played = later
    last_frame = now
  }

  game.land()
}

// A hidden tab may be closed or killed before its next frame, and the toss would be lost with it.
task land_on_leaving {
  document.on_visibilitychange(_ => if document.hidden and game.is_tumbling { game.land() })
  window.on_pagehide(_ => if game.is_tumbling { game.land() })
}
