// A caption box that says what the reader's last issue or volume has unlocked.
import icons { Icon }
import ../../src/reading { NamedRelease }
import ../../src/unlocked { Tally }

// It gives no titles, so a volume that's ticked by mistake on the shelf spoils nothing.
pub view UnlockedCaption(last: NamedRelease, tally: Tally, has_link: Bool = true) {
  <div class="caption" role="status">
    <Icon name={icons.lock_open}/>
    <p><strong>{last.release.name}</strong> " of {last.edition} {gains(tally)}."</p>
    if has_link and tally != Tally {} {
      <a href="/comics/{last.id.comic}?show=unlocked">"See what's new"</a>
    }
  </div>
}

// This takes its place until the reader has ticked something.
pub view NothingTickedCaption(comic: Int) {
  <div class="caption">
    <Icon name={icons.lock}/>
    <p>"You haven't ticked anything yet, so you only see talk that has no spoilers."</p>
    <a href="/comics/{comic}/shelf">"Tick off what you've read"</a>
  </div>
}

fn gains(tally: Tally) -> Text {
  conversations = tally.conversations.with_noun("conversation", "conversations")
  replies = tally.replies.with_noun("reply", "replies")
  match (tally.conversations, tally.replies) {
    (0, 0) => "hasn't unlocked any talk yet"
    (_, 0) => "unlocked {conversations}"
    (0, _) => "unlocked {replies}"
    else => "unlocked {conversations}, and {replies} elsewhere"
  }
}
