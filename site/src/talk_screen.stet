// A comic's conversations, beside the reading that decides which of them are shown.
import icons { Icon }
import ../../share/filtering { Filter, Search }
import ../../src/catalog
import ../../src/reading
import ../../src/talk
import ../../src/unlocked
import ./comic_header { ComicHeader }
import ./conversation_card { ConversationCard }
import ./conversation_list { ConversationList }
import ./layout { Shell }
import ./own_hidden_posts { OwnHiddenPosts }
import ./reading_panel { ReadingPanel, ShortReading }
import ./unlocked_caption { NothingTickedCaption, UnlockedCaption }

view TalkScreen(
  comic: Int,
  edit show: Filter = :everything,
  edit search: Search = "",
  edit page: Int = 1,
) at "/comics/{comic}" in Shell {
  live listed = await Server.catalog.of_comic(comic)
  live progress = await Server.reading.progress(comic)
  live tally = await Server.unlocked.tally(comic)
  live found = await Server.talk.list(comic, @show, @search, @page)

  <title>{@listed.comic.title}</title>
  <ComicHeader of={@listed} tab={:talk}/>
  <div class="with-aside color-{@listed.comic.color.name}">
    <div class="stack">
      <ShortReading of={@listed} progress={@progress}/>
      if @progress.last is some(last) {
        <UnlockedCaption last={last} tally={@tally} has_link={@show is not :unlocked}/>
      } else {
        <NothingTickedCaption comic={comic}/>
      }
      <ConversationList found={@found} show={edit @show} search={edit @search} page={edit @page}>
        view button() {
          <a class="button primary" href="/comics/{comic}/new">
            <Icon name={icons.pen_line}/>
            "Start a conversation"
          </a>
        }
        view cards() {
          if @found.conversations.is_empty() { <NothingToShow show={@show} search={@search}/> }
          for summary in @found.conversations {
            <ConversationCard comic={comic} summary={summary}/>
          }
          if @show is :own { <OwnHiddenPosts comic={comic}/> }
        }
      </ConversationList>
    </div>
    <ReadingPanel of={@listed} progress={@progress}/>
  </div>
}

view NothingToShow(show: Filter, search: Str) {
  <div class="empty">
    match show {
      _ if not search.is_blank() => {
        <strong>"No matches"</strong>
        <p>"Only the posts that your reading allows are searched."</p>
      }
      :everything => {
        <strong>"No conversations for you yet"</strong>
        <p>"Tick off what you've read to see what it opens, or start one yourself."</p>
      }
      :unlocked => {
        <strong>"Nothing unlocked"</strong>
        <p>"When you tick an issue or a volume, the talk that it opens is gathered here."</p>
      }
      :unread => {
        <strong>"You're all caught up"</strong>
        <p>"You've read all the talk that your reading allows."</p>
      }
      :reported => {
        <strong>"No reports"</strong>
        <p>"Reports on posts that you haven't read far enough for wait for another editor."</p>
      }
      :own => {
        <strong>"Nothing of yours to show"</strong>
        <p>"The conversations that you start or reply to are gathered here."</p>
      }
    }
  </div>
}
