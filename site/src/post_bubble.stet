// One post of a conversation, drawn as a speech bubble, and what a reader can do about it.
import avatar { Avatar }
import drafts
import icons { Icon }
import widgets/dialog
import widgets/relative_time { RelativeTime }
import ../../share/chapters { Chapters }
import ../../src/catalog { Catalog }
import ../../src/conversations { Post }
import ../../src/posts
import ./badges { NeedsBadge, UnlockedBadge }
import ./reply_form { ReplyForm }
import ./revision_form { RevisionForm }

// Deeper replies aren't indented any further, or a phone would have no room for them.
const deepest_indent = 4

type Mode = reading | replying | editing

pub view PostBubble(post: Post, is_new: Bool, of: Catalog, finished: Chapters) {
  var mode = if drafts.exists("reply to {post.id}") { Mode.replying } else { Mode.reading }

  <article class="post indent-{min(post.depth, deepest_indent)}" class.own={post.is_own}>
    if post.words is some(words) {
      <Byline post={post} is_new={is_new}/>
      if @mode is not :editing { <p class="bubble">{words.body.trim()}</p> }
      match @mode {
        :reading => <Actions post={post} on.choose={@mode = value}/>
        :replying => <ReplyForm
          parent={post}
          of={of}
          finished={finished}
          on.close={@mode = :reading}
        />
        :editing => {
          <RevisionForm
            post={post}
            words={words}
            of={of}
            finished={finished}
            on.close={@mode = :reading}
          />
        }
      }
    } else {
      <div class="row byline">
        <em class="muted">"This post was deleted."</em>
        if post.parent?.needs != post.needs { <NeedsBadge needs={post.needs}/> }
      </div>
    }
  </article>
}

view Actions(post: Post, on.choose: Mode) {
  <div class="row actions">
    <button class="ghost small" on.click={on.choose(:replying)}>
      <Icon name={icons.reply}/>"Reply"
    </button>
    if post.is_own {
      <button class="ghost small" on.click={on.choose(:editing)}>
        <Icon name={icons.pencil}/>"Edit"
      </button>
      <DeleteButton id={post.id}/>
    }
  </div>
}

pub view DeleteButton(id: Text) {
  <button
    class="ghost small"
    on.click={
      detail = "Its words will be gone for good. Any replies to it will stay."
      if await dialog.confirm(
        "Delete your post?",
        detail,
        accept: "Delete it",
        is_destructive: true,
      ) {
        await Server.posts.delete(id)
      }
    }
  >
    <Icon name={icons.trash}/>
    "Delete"
  </button>
}

// A reply's chapters are only shown where they go beyond its parent's.
view Byline(post: Post, is_new: Bool) {
  <div class="row byline">
    <Avatar name={post.author}/>
    <strong>{post.author}</strong>
    if post.depth > 1 and post.parent is some(parent) {
      <span class="muted">"to {parent.author}"</span>
    }
    <RelativeTime at={post.written_at} is_past={true} class="muted"/>
    if post.words?.is_edited == true { <span class="muted">"(edited)"</span> }
    if post.parent?.needs != post.needs { <NeedsBadge needs={post.needs}/> }
    if post.is_unlocked and not post.is_own { <UnlockedBadge/> }
    if is_new { <span class="badge primary unread">"New"</span> }
  </div>
}
