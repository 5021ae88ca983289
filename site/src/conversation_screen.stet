// One conversation, with the replies that the reader has read far enough for.
import icons { Icon }
import ../../src/catalog
import ../../src/conversations
import ../../src/reading
import ./comic_header { ComicHeader }
import ./layout { Shell }
import ./post_bubble { PostBubble }
import ./reading_panel { ReadingPanel }

view ConversationScreen(comic: Int, id: Text) at "/comics/{comic}/talk/{id}" in Shell {
  live listed = await Server.catalog.of_comic(comic)
  live progress = await Server.reading.progress(comic)
  live posts = await Server.conversations.get(comic, id)
  live subject = @posts.first()?.words?.title else "Deleted post"
  live unread = @posts.filter(post => post.is_unread).map(post => post.id)

  // These keep their label for the rest of the visit, though the server now counts them as read.
  var arrived = Set<Text>()

  task mark_read {
    run while not @unread.is_empty()
    restart on @unread

    for post_id in @unread { @arrived.add(post_id) }
    await Server.conversations.mark_read(comic, id, @unread)
  }

  <title>"{@subject} · {@listed.comic.title}"</title>
  <ComicHeader of={@listed} section={:talk}/>
  <div class="with-aside color-{@listed.comic.color.name}">
    <div class="stack">
      <a class="back" href="/comics/{comic}"><Icon name={icons.arrow_left}/>"All conversations"</a>
      <h2 class="subject">{@subject}</h2>
      for post in @posts {
        <PostBubble
          post={post}
          is_new={@arrived.has(post.id)}
          of={@listed}
          finished={@progress.finished}
        />
      }
    </div>
    <ReadingPanel of={@listed} progress={@progress}/>
  </div>
}
