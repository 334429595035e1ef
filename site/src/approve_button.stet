// Approves the ticked discounts, each by the call that its own screen makes, and says how it went.
import calls { CallError, Seen }
import icons { Icon }
import widgets/toasts
import ../../src/decisions { Opened }
import ./opened_version { Refusal }
import ./ticks { tick_list }

pub view ApproveButton(ticks: tick_list) {
  claim never uses decisions.approve except [approve_ticked]

  action approve_ticked() {
    skip if running

    claim before Server.decisions.approve(sent, reply) {
      (old ticks.versions).has(sent.value) and reply == ""
    }

    (versions, listed, names) = (copy ticks.versions, copy ticks.waiting, ticks.names())
    ticks.lock()

    // The calls are all queued at once, so that the list isn't refreshed after each of them.
    problems = await all_of(versions, version => await try_to_approve(version, listed[version.id]))
    ticks.clear()
    report(versions, problems, names)
  }

  if not ticks.versions.is_empty() {
    <div class="approve-bar">
      <button class="primary" aria-busy={approve_ticked.running} on.click={approve_ticked()}>
        <Icon name={icons.check}/>"Approve {ticks.versions.size.with_noun("discount", "discounts")}"
      </button>
    </div>
  }
}

// Returns what to say of the discount, or none if it was approved. `version` is the one that was
// ticked, and `listed` is the one that the list shows now.
fn try_to_approve(version: Opened, listed: Opened) -> Text? {
  if opened_version.list_refusal(version, listed) is some(refusal) { return in_words(refusal) }

  // allow(unchecked-edit): a refresh never changes a ticked version.
  await Server.decisions.approve(Seen.of(version), "") catch failure { return outcome(failure) }
  opened_version.mark_decided(version)
  none
}

table in_words(refusal: Refusal) -> Str {
  :changed_since_opened => "was not approved. It has changed since you opened it, so open the new version first."
  :changed_since_ticked => "was not approved. It or its book has changed since you ticked it."
}

fn outcome(failure: CallError) -> Text {
  if failure.kind is :uncertain {
    return "may or may not have been approved. Check its status."
  }

  if failure.code == "changed_elsewhere" { return in_words(:changed_since_ticked) }

  "was not approved. {failure.message}"
}

fn report(versions: [Opened], problems: [Text?], names: Map<Text, Text>) {
  approved = problems.count(problem => problem is none)
  var message = "{approved.with_noun("discount was", "discounts were")} approved."
  for at, problem in problems {
    if problem is some(words) { message.add("\n\n{names[versions[at].id]}, {words}") }
  }

  if approved == problems.size {
    toasts.show(message, kind: :success)
  } else {
    // It stays until it's dismissed, even while they open each discount that it names.
    toasts.show(message, kind: :warning, duration: 0s)
  }
}
