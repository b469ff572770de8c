// The time that's left on a call.
import ../../src/calling

// A call has no deadline during a pause.
pub view Countdown(deadline: Moment?) {
  var server_now: Moment? = none

  task keep_time {
    restart on deadline

    @server_now = none
    at = deadline else return
    skew = await clock_skew()
    loop {
      now = Clock.now() + skew
      @server_now = now

      // This wakes just as the seconds that are shown change.
      await sleep(Duration.from_ms((at - now).ms().floor_mod(1000) + 1))
    }
  }

  <span class="number" role="timer">
    if deadline is some(at) {
      if @server_now is some(now) { "{minutes_and_seconds(at - now)} left" }
    } else {
      "Paused"
    }
  </span>
}

// How far the server's clock is ahead of this device's. The layout already reports an outage, so
// this just waits for one to end.
fn clock_skew() -> Duration {
  loop {
    server_now = (await Server.calling.server_time()) catch _ {
      await sleep(2s)
      continue
    }

    return server_now - Clock.now()
  }
}

// This stops at 0:00, since a call is still shown until the news of its lapse comes.
fn minutes_and_seconds(left: Duration) -> Text {
  seconds = max(0, left.ms() / 1000)
  "{seconds / 60}:{(seconds % 60).zero_pad(2)}"
}

expect [2m, 119_999ms, 65s, 999ms, -3s].map(minutes_and_seconds).join(" ")
  == "2:00 1:59 1:05 0:00 0:00"
