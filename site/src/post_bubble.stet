// One post of a conversation, drawn as a speech bubble.
import avatar { Avatar }
import widgets/relative_time { RelativeTime }
import ../../src/conversations { Post }
import ./needs_badge { NeedsBadge }

pub view PostBubble(post: Post) {
  <article class="post" class.own={post.is_own}>
    <div class="row byline">
      <Avatar name={post.author}/>
      <strong>{post.author}</strong>
      <RelativeTime at={post.written_at} is_past={true} class="muted"/>
      <NeedsBadge needs={post.needs}/>
    </div>
    if post.words is some(words) { <p class="bubble">{words.body.trim()}</p> }
  </article>
}
