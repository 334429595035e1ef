// Where a manager approves or declines a discount.
import calls { Seen }
import icons { Icon }
import router
import widgets/toasts
import ../../share/discount { Note }
import ../../src/decisions
import ../../src/planner { Overview }
import ../../src/reviews { Review }
import ./approve_button
import ./history { History }
import ./opened_version { opening }

type Verdict = approve | decline

// The server is asked about the version that was opened, which `review` may have moved on from.
pub view DecisionForm(review: Review, overview: Overview, opened: opening) {
  // This form doesn't draw the list's button, but the check counts every screen as in its reach.
  claim never uses decisions.approve except [decide, approve_button.try_to_approve]
  claim never uses decisions.decline except [decide]

  live is_approved = review.discount.status.is_approved()

  action decide(verdict: Verdict, reply: Note) {
    skip if running

    // The buttons are disabled while the two differ, so no click could show a slip here.
    claim before Server.decisions.approve(sent, _) {
      verdict is :approve and sent.value == old opened.version
    }

    claim before Server.decisions.decline(sent, _) {
      verdict is :decline and sent.value == old opened.version
    }

    // allow(unchecked-edit): a refresh never changes the opened version.
    seen = Seen.of(opened.version)
    match verdict {
      :approve => await Server.decisions.approve(seen, reply)
      :decline => await Server.decisions.decline(seen, reply)
    }

    opened_version.mark_decided(seen.value)
    toasts.show(if verdict is :approve { "Approved." } else { "Declined." }, kind: :success)
    router.push("/discounts")
  }

  <form class="card" on.submit={decide(form)}>
    <h2>"Your decision"</h2>
    if opened.is_behind {
      <div class="changed stack" role="alert">
        <b>"This has changed since you opened it."</b>
        <History entries={review.history} since={opened.version.revision} overview={overview}/>
        if opened.version.book != review.book.details {
          <p>"The book's details have been edited. Check its regular price and its stores."</p>
        }
        <button type="button" on.click={opened.open_new_version()}>"Open the new version"</button>
      </div>
    }
    <div>
      <label>"Reply to {review.book.author} (optional)" <textarea name="reply"></textarea></label>
    </div>
    <div class="row">
      if review.allowed.has(:approve) {
        <button class="primary" name="verdict" value="approve" disabled={opened.is_behind}>
          <Icon name={icons.check}/>"Approve"
        </button>
      }
      <button name="verdict" value="decline" disabled={opened.is_behind}>
        if @is_approved { "Take back approval" } else { "Decline" }
      </button>
    </div>
  </form>
}
