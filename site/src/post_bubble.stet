// One post of a conversation, drawn as a speech bubble, and what a reader can do about it.
import avatar { Avatar }
import drafts
import icons { Icon }
import widgets/relative_time { RelativeTime }
import ../../share/addresses { Target }
import ../../share/chapters { Chapters }
import ../../share/needs { Needs }
import ../../src/catalog { Catalog }
import ../../src/conversations { Post, Words }
import ./badges { NeedsBadge, UnlockedBadge }
import ./copy_link_button { CopyLinkButton }
import ./delete_button { DeleteButton }
import ./editor_tools { EditorTools }
import ./linked_text { Labels, LinkedText }
import ./reply_form { ReplyForm }
import ./report_menu { ReportMenu }
import ./revision_form { RevisionForm }

// Deeper replies aren't indented any further, or a phone would have no room for them.
const deepest_indent = 4

type Mode = reading | replying | editing

// A reported post `is_folded` until the reader chooses to `unfold` it. A post that's
// highlighted has a `highlight`, which tells a screen reader why.
pub view PostBubble(
  post: Post,
  link_labels: Labels,
  needs: Needs,
  of: Catalog,
  finished: Chapters,
  is_editor: Bool,
  is_new: Bool,
  highlight: Str?,
  is_folded: Bool,
  on.unfold,
) {
  var mode = if drafts.exists("reply to {post.id}") { Mode.replying } else { Mode.reading }

  <article
    id="post-{post.id}"
    class="post indent-{min(post.depth, deepest_indent)}"
    class.own={post.is_own}
    class.highlighted={highlight is not none}
    tabindex="-1"
  >
    if highlight is some(why) { <span class="sr-only">{why}</span> }
    if post.words is some(words) {
      <Byline post={post} needs={needs} is_new={is_new}/>
      if is_folded {
        <Fold post={post} on.unfold={on.unfold()}/>
      } else if @mode is not :editing {
        <p class="bubble"><LinkedText text={words.body.trim()} labels={link_labels}/></p>
      }
      if not post.reporters.is_empty() { <Reporters post={post}/> }
      match @mode {
        :reading => {
          <Actions
            post={post}
            words={words}
            needs={needs.chapters}
            of={of}
            is_editor={is_editor}
            on.choose={@mode = value}
          />
        }
        :replying => <ReplyForm
          parent={post}
          inherited={needs.chapters}
          of={of}
          finished={finished}
          on.close={@mode = :reading}
        />
        :editing => {
          <RevisionForm
            post={post}
            words={words}
            needs={needs.chapters}
            of={of}
            finished={finished}
            on.close={@mode = :reading}
          />
        }
      }
    } else {
      <div class="row byline">
        <em class="muted">"This post was deleted."</em>
        if not needs.is_inherited { <NeedsBadge needs={needs.chapters}/> }
      </div>
    }
  </article>
}

// A reply's chapters are only shown where they go beyond its parent's.
view Byline(post: Post, needs: Needs, is_new: Bool) {
  <div class="row byline">
    <Avatar name={post.author}/>
    <strong>{post.author}</strong>
    if post.depth > 1 and post.parent_author is some(parent_author) {
      <span class="muted">"to {parent_author}"</span>
    }
    <RelativeTime at={post.written_at} is_past={true} class="muted"/>
    if post.words?.is_edited == true { <span class="muted">"(edited)"</span> }
    if not needs.is_inherited { <NeedsBadge needs={needs.chapters}/> }
    if post.is_unlocked and not post.is_own { <UnlockedBadge/> }
    if not post.reported_for.is_empty() { <span class="badge warning">"Reported"</span> }
    if is_new { <span class="badge primary unread">"New"</span> }
  </div>
}

view Fold(post: Post, on.unfold) {
  <div class="row fold">
    <span>
      if post.reported_for.has(:spoiler) {
        "A reader says that this gives away more than it declares."
      } else {
        "A reader says that this is abusive or spam."
      }
    </span>
    <button class="small" on.click={on.unfold()}>"Show it anyway"</button>
  </div>
}

view Reporters(post: Post) {
  <ul class="reporters muted">
    for at, reporter in post.reporters key at {
      reason = match reporter.reason {
        :spoiler => "a spoiler"
        :abuse => "abuse or spam"
      }
      <li>"Reported by " <strong>{reporter.name}</strong> " as {reason}"</li>
    }
  </ul>
}

view Actions(
  post: Post,
  words: Words,
  needs: Chapters,
  of: Catalog,
  is_editor: Bool,
  on.choose: Mode,
) {
  <div class="row actions">
    <button class="ghost small" on.click={on.choose(:replying)}>
      <Icon name={icons.reply}/>"Reply"
    </button>
    <CopyLinkButton to={Target { comic: of.id, id: post.id }}/>
    if post.is_own {
      <button class="ghost small" on.click={on.choose(:editing)}>
        <Icon name={icons.pencil}/>"Edit"
      </button>
      <DeleteButton id={post.id}/>
    } else {
      <ReportMenu comic={of.id} post={post}/>
    }
    if is_editor {
      <EditorTools post={post} words={words} needs={needs} of={of}/>
    }
  </div>
}
