// The desk's switch for calling judges, and the calls that are open.
import ../../src/desk { Judges }
import ./countdown { Countdown }

const while_off = "Any student may vote, and the first three decide."

pub view JudgesCard(judges: Judges, is_paused: Bool) {
  // The switch moves at once, without waiting for the server.
  live is_calling =
    Server.desk.set_calling.pending.last()?.args.is_calling else is_calling_on(judges)

  <section id="judges" class="card stack">
    <label>
      <input
        type="checkbox"
        role="switch"
        checked={@is_calling}
        on.change={Server.desk.set_calling(checked)}
      />
      "Call judges"
    </label>
    match judges {
      :off => <p class="muted">{while_off}</p>
      :no_comparison => <p class="muted">"Judges will be called when a comparison is waiting."</p>
      :hidden(is_on) => {
        if not is_on { <p class="muted">{while_off}</p> }
        <p class="muted">"You once voted as a student, so the calls are hidden from you."</p>
      }
      :called(open, needed) => {
        if not open.is_empty() {
          <ul class="list">
            for call in open {
              <li>
                <div>{call.name}</div>
                <Countdown deadline={call.deadline}/>
              </li>
            }
          </ul>
        }
        <Shortage needed={needed} is_paused={is_paused}/>
      }
    }
  </section>
}

fn is_calling_on(judges: Judges) -> Bool {
  match judges {
    :off => false
    :no_comparison | :called(_, _) => true
    :hidden(is_on) => is_on
  }
}

view Shortage(needed: Int, is_paused: Bool) {
  <p role="status">
    if needed == 0 {
      <span class="muted">"No more judges are needed."</span>
    } else {
      <b class="warning">"{needed.with_noun("more judge is", "more judges are")} needed."</b>
      if is_paused {
        " Nobody new is called until you resume."
      } else {
        " Nobody else who's here is free. "
        <a href="/class">"See who's here"</a>
      }
    }
  </p>
}
