// A comic's conversations, beside the reading that decides which of them are shown.
import icons { Icon }
import extra/data_table/pagination { Pagination }
import ../../src/catalog
import ../../src/reading
import ../../src/talk
import ./comic_header { ComicHeader }
import ./conversation_card { ConversationCard }
import ./layout { Shell }
import ./reading_panel { ReadingPanel }

view TalkScreen(comic: Int, edit page: Int = 1) at "/comics/{comic}" in Shell {
  live listed = await Server.catalog.of_comic(comic)
  live progress = await Server.reading.progress(comic)
  live found = await Server.talk.list(comic, @page)

  <title>{@listed.comic.title}</title>
  <ComicHeader of={@listed} section={:talk}/>
  <div class="with-aside color-{@listed.comic.color.name}">
    <div class="stack">
      <div class="row">
        <a class="button primary end" href="/comics/{comic}/new">
          <Icon name={icons.pen_line}/>
          "Start a conversation"
        </a>
      </div>
      if @found.conversations.is_empty() {
        <div class="empty">
          <strong>"No conversations for you yet"</strong>
          <p>"Tick off what you've read to see what it opens, or start one yourself."</p>
        </div>
      }
      for summary in @found.conversations { <ConversationCard comic={comic} summary={summary}/> }
      if @found.page_count > 1 {
        <Pagination page={@found.page} page_count={@found.page_count} on.change={@page = value}/>
      }
    </div>
    <ReadingPanel of={@listed} progress={@progress}/>
  </div>
}
