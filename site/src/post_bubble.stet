// One post of a conversation, drawn as a speech bubble, and what a reader can do about it.
import avatar { Avatar }
import drafts
import icons { Icon }
import widgets/relative_time { RelativeTime }
import ../../share/chapters { Chapters }
import ../../src/catalog { Catalog }
import ../../src/conversations { Post }
import ./needs_badge { NeedsBadge }
import ./reply_form { ReplyForm }

// Deeper replies aren't indented any further, or a phone would have no room for them.
const deepest_indent = 4

pub view PostBubble(post: Post, of: Catalog, finished: Chapters) {
  var is_replying = drafts.exists("reply to {post.id}")

  <article class="post indent-{min(post.depth, deepest_indent)}" class.own={post.is_own}>
    <Byline post={post}/>
    if post.words is some(words) {
      <p class="bubble">{words.body.trim()}</p>
      if @is_replying {
        <ReplyForm parent={post} of={of} finished={finished} on.close={@is_replying = false}/>
      } else {
        <div class="row actions">
          <button class="ghost small" on.click={@is_replying = true}>
            <Icon name={icons.reply}/>
            "Reply"
          </button>
        </div>
      }
    }
  </article>
}

// A reply's chapters are only shown where they go beyond its parent's.
view Byline(post: Post) {
  <div class="row byline">
    <Avatar name={post.author}/>
    <strong>{post.author}</strong>
    if post.depth > 1 and post.parent is some(parent) { <span class="muted">"to {parent.author}"</span> }
    <RelativeTime at={post.written_at} is_past={true} class="muted"/>
    if post.parent?.needs != post.needs { <NeedsBadge needs={post.needs}/> }
  </div>
}
