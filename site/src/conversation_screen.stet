// One conversation, with the replies that the reader has read far enough for.
import icons { Icon }
import ../../share/needs
import ../../src/account
import ../../src/catalog
import ../../src/conversations { Post }
import ../../src/reading
import ./comic_header { ComicHeader }
import ./layout { Shell }
import ./post_bubble { PostBubble }
import ./reading_panel { ReadingPanel }

view ConversationScreen(comic: Int, id: Text) at "/comics/{comic}/talk/{id}" in Shell {
  live listed = await Server.catalog.of_comic(comic)
  live progress = await Server.reading.progress(comic)
  live is_editor = await Server.account.is_editor()
  live posts = await Server.conversations.get(comic, id)
  live needs_of_posts = needs.of_each(@posts.map(post => (post.depth, post.gives_away)))
  var unfolded = Set<Text>()
  live subject = subject_of(@posts, @unfolded)
  live unread = @posts.filter(post => post.is_unread).map(post => post.id)

  // These keep their label for the rest of the visit, though the server now counts them as read.
  var arrived = Set<Text>()

  task mark_read {
    run while not @unread.is_empty()
    restart on @unread

    for post_id in @unread { @arrived.add(post_id) }
    await Server.conversations.mark_read(comic, id, @unread)
  }

  <title>"{@subject} · {@listed.comic.title}"</title>
  <ComicHeader of={@listed} section={:talk}/>
  <div class="with-aside color-{@listed.comic.color.name}">
    <div class="stack">
      <a class="back" href="/comics/{comic}"><Icon name={icons.arrow_left}/>"All conversations"</a>
      <h2 class="subject">{@subject}</h2>
      for at, post in @posts {
        <PostBubble
          post={post}
          needs={@needs_of_posts[at]}
          of={@listed}
          finished={@progress.finished}
          is_editor={@is_editor}
          is_new={@arrived.has(post.id)}
          is_folded={is_folded(post, @unfolded)}
          on.unfold={@unfolded.add(post.id)}
        />
      }
    </div>
    <ReadingPanel of={@listed} progress={@progress}/>
  </div>
}

fn is_folded(post: Post, unfolded: Set<Text>) -> Bool {
  not post.reported_for.is_empty() and not post.is_own and not unfolded.has(post.id)
}

fn subject_of(posts: [Post], unfolded: Set<Text>) -> Text {
  opening = posts.first() else return ""
  if is_folded(opening, unfolded) { return "Reported post" }
  opening.words?.title else "Deleted post"
}
