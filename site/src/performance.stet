// Plays exchanges out in the picture. Nothing here changes the game, so it can be cut off at any
// time.
import ./choreography { script_for }
import ./dishes { Guest }
import ./waiter { Exchange }

// The speaker is none for the player.
pub data Act { exchange: Exchange, speaker: Guest? = none, is_replay: Bool = true }

pub var act: Act? = none
var seconds = 0.0

live script = @act.map(playing => script_for(playing.exchange))
pub live pose = @script.map(steps => steps.pose_at(@seconds))

// While this is true, the page holds back the news of how the player's sentence went.
pub live is_in_suspense = @act is some(playing) and not playing.is_replay

pub action play(acts: List<Act>) {
  restart if running

  for next in acts {
    @act = next
    @seconds = 0.0
    await run_to(script_for(next.exchange).seconds())
    if next.is_replay { await sleep(1.2s) }
  }

  @act = none
}

fn run_to(end: F64) {
  if Window.matches_media("(prefers-reduced-motion: reduce)") {
    await sleep(1s)
    @seconds = end
    return
  }

  var last_frame = await Window.next_frame()
  while @seconds < end {
    now = await Window.next_frame()

    // A hidden tab gets no frames, so a long gap counts as a short one.
    @seconds += min(now - last_frame, 250.0) / 1000.0
    last_frame = now
  }
}

pub fn stop() {
  play.stop()
  @act = none
}
