// One conversation in a list, with a preview of its opening and of its latest reply.
import avatar { Avatar }
import icons { Icon }
import widgets/relative_time { RelativeTime }
import ../../share/addresses { Origin, Target }
import ../../src/talk { Summary }
import ./badges { NeedsBadge, UnlockedBadge }

// A section may not have the opening, so its cards count posts and not replies.
pub view ConversationCard(comic: Int, summary: Summary, origin: Origin? = none) {
  is_in_section = origin is not none
  opening_post = Target { comic, id: summary.id }
  to = origin?.way_to(opening_post) else opening_post.path()

  <article class="panel conversation">
    <h3><a class="whole-panel" href={to}>{summary.title}</a></h3>
    if summary.opening is some(opening) { <p class="excerpt">{opening.excerpt}</p> }
    <div class="row facts">
      <NeedsBadge needs={summary.needs}/>
      match summary.gain {
        :nothing => {}
        _
          if is_in_section => <UnlockedBadge text="{summary.unlocked_count.with_noun("post", "posts")} unlocked"/>
        :conversation => <UnlockedBadge/>
        :replies(count) => <UnlockedBadge text="{count.with_noun("reply", "replies")} unlocked"/>
      }
      if summary.opening is some(opening) {
        <span>"{opening.author}, " <RelativeTime at={opening.written_at} is_past={true}/></span>
      }
      <span class="counts end">
        if summary.unread_count > 0 {
          <span class="badge primary unread">"{summary.unread_count} unread"</span>
        }
        <span class="replies">
          <Icon name={icons.message_circle}/>
          if is_in_section {
            {summary.post_count.with_noun("post", "posts")}
          } else {
            {summary.reply_count.with_noun("reply", "replies")}
          }
        </span>
      </span>
    </div>
    if summary.latest_reply is some(reply) {
      <div class="latest">
        <Avatar name={reply.author}/>
        <p><strong>{reply.author}</strong> " {reply.excerpt}"</p>
        <RelativeTime at={reply.written_at} is_past={true}/>
      </div>
    }
  </article>
}
