// What a student is told about their own call, and about being here.
import icons { Icon }
import router
import tab
import ../../src/access { Duty }
import ../../src/calling
import ./countdown { Countdown }

// Goes above every screen of a student's.
pub view DutyNotice(duty: Duty) {
  // The layout's `follow_changes` rests while the tab is hidden, which is when the title matters.
  task refresh_while_hidden {
    run while not tab.visible

    loop {
      await sleep(15s)
      Server.refresh()
    }
  }

  if duty is :called(deadline) {
    <div id="call" class="notice">
      <Icon name={icons.bell_ring}/>
      <strong role="alert">"You're called to judge"</strong>
      <Countdown deadline={deadline}/>
      if not router.segments().is_empty() { <a class="button" href="/">"See the pair"</a> }
    </div>
  } else if duty is :ran_out {
    <div id="ran-out" class="notice">
      <strong role="alert">"Your call ran out, so you've been marked away."</strong>
      <button class="primary" on.click={await Server.calling.set_here(true)}>"I'm here"</button>
    </div>
  }
}

// After a lapse, the notice above does this job.
pub view Attendance(duty: Duty) {
  if duty is :away {
    <div id="attendance" class="card row">
      <p><b>"You're away."</b>" Only those who are here are called to judge."</p>
      <button class="primary" on.click={await Server.calling.set_here(true)}>"I'm here"</button>
    </div>
  } else if duty is :here | :called(_) {
    <div id="attendance" class="card row">
      <p>
        <b class="success">"You're here."</b>
        if duty is :here { " You'll be told when you're called." }
      </p>
      <button on.click={await Server.calling.set_here(false)}>"Mark me away"</button>
    </div>
  }
}
