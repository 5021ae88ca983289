// One conversation, with the replies that the reader has read far enough for.
import icons { Icon }
import ../../src/catalog
import ../../src/conversations
import ../../src/reading
import ./comic_header { ComicHeader }
import ./layout { Shell }
import ./post_bubble { PostBubble }
import ./reading_panel { ReadingPanel }

view ConversationScreen(comic: Int, id: Text) at "/comics/{comic}/talk/{id}" in Shell {
  live listed = await Server.catalog.of_comic(comic)
  live progress = await Server.reading.progress(comic)
  live posts = await Server.conversations.get(comic, id)
  live subject = @posts.first()?.words?.title else "Deleted post"

  <title>"{@subject} · {@listed.comic.title}"</title>
  <ComicHeader of={@listed} section={:talk}/>
  <div class="with-aside color-{@listed.comic.color.name}">
    <div class="stack">
      <a class="back" href="/comics/{comic}"><Icon name={icons.arrow_left}/>"All conversations"</a>
      <h2 class="subject">{@subject}</h2>
      for post in @posts {
        <PostBubble post={post} of={@listed} finished={@progress.finished}/>
      }
    </div>
    <ReadingPanel of={@listed} progress={@progress}/>
  </div>
}
