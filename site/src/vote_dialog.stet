// Asks a judge to confirm their vote.
import widgets/dialog
import widgets/toasts
import ../../share/direction { in_sentence }
import ../../src/exhibits { Exhibit }
import ../../src/voting
import ./exhibit { Byline }

// The pair on the screen can change at any moment, so a choice keeps the comparison that it was
// made in. If that's decided meanwhile, the server refuses the vote and says so.
pub data Choice { comparison: Int, stronger: Exhibit, weaker: Exhibit }

pub view VoteDialog(choice: Choice, on.close) {
  <dialog.Dialog aria-label="Confirm your vote" on.close={on.close()}>
    <form
      on.submit={
        await Server.voting.vote(choice.comparison, choice.stronger.number)
        toasts.show("Your vote for “{in_sentence(choice.stronger.title)}” is in.", kind: :success)
        on.close()
      }
    >
      <h2>"Your vote"</h2>
      <div class="row"><Byline exhibit={choice.stronger} is_linked={false}/></div>
      <p class="eyebrow">"is stronger than"</p>
      <div class="row"><Byline exhibit={choice.weaker} is_linked={false}/></div>
      <p class="muted">"Look at both papers first, since a vote can't be changed."</p>
      <footer>
        <button type="button" on.click={on.close()}>"Cancel"</button>
        <button class="primary">"Cast my vote"</button>
      </footer>
    </form>
  </dialog.Dialog>
}
