// The conversations that have a post in one section of an edition.
import icons { Icon }
import widgets/dialog
import ../../share/addresses { Origin, Slug }
import ../../share/filtering { Filter, Search }
import ../../share/placing { Section }
import ../../src/catalog { Edition }
import ../../src/reading
import ../../src/sections
import ./comic_header { ComicHeader }
import ./conversation_card { ConversationCard }
import ./conversation_list { ConversationList }
import ./layout { Shell }
import ./reading_panel { ReadingPanel, ShortReading }
import ./section_names

view SectionScreen(
  comic: Int,
  edition: Int,
  slug: Slug,
  edit show: Filter = :everything,
  edit search: Search = "",
  edit page: Int = 1,
) at "/comics/{comic}/sections/{edition}/{slug}" in Shell {
  live listed = await Server.catalog.of_comic(comic)
  live progress = await Server.reading.progress(comic)
  live found =
    await Server.sections.get(comic, edition, addresses.section_named(slug), @show, @search, @page)
  live section = addresses.section_named(slug)
  live origin = Origin {
    edition,
    section: @section,
    show: @show,
    search: @search,
    page: @found.talk.page,
  }

  fn mark_read() {
    question = "Mark {@found.unread.with_noun("post", "posts")} as read?"
    detail = "That's all that is unread in this section, whatever the tab, search or page."
    if await dialog.confirm(question, detail, accept: "Mark as read") {
      await Server.sections.mark_read(comic, edition, @section)
    }
  }

  shown = @listed.editions.first_where(it => it.id == edition) else return
  name = section_names.name(shown, @section)

  <title>"{name} · {shown.details.name} · {@listed.comic.title}"</title>
  <ComicHeader of={@listed} tab={:by_volume}/>
  <div class="with-aside color-{@listed.comic.color.name}">
    <div class="stack">
      <ShortReading of={@listed} progress={@progress}/>
      <a class="back" href="/comics/{comic}/sections?edition={edition}">
        <Icon name={icons.arrow_left}/>
        "All sections"
      </a>
      <hgroup>
        <h2 class="subject">{name}</h2>
        <p>
          {shown.details.name}
          if section_names.contents(shown, @section) is some(contents) { ", {contents}" }
        </p>
      </hgroup>
      <Neighbors comic={comic} edition={shown} previous={@found.previous} next={@found.next}/>
      <ConversationList
        found={@found.talk}
        show={edit @show}
        search={edit @search}
        page={edit @page}
        search_hint="Search here"
      >
        view button() {
          <button disabled={@found.unread == 0} on.click={await mark_read()}>
            <Icon name={icons.check_check}/>
            "Mark section as read"
          </button>
        }
        view cards() {
          if @found.talk.conversations.is_empty() { <NothingToShow show={@show} search={@search}/> }
          for summary in @found.talk.conversations {
            <ConversationCard comic={comic} summary={summary} origin={@origin}/>
          }
        }
      </ConversationList>
    </div>
    <ReadingPanel of={@listed} progress={@progress}/>
  </div>
}

view Neighbors(comic: Int, edition: Edition, previous: Section?, next: Section?) {
  if previous is none and next is none { return }

  <nav class="row neighbors" aria-label="Sections">
    if previous is some(section) {
      <a rel="prev" href={addresses.section_path(comic, edition.id, section)}>
        <Icon name={icons.chevron_left}/>
        "Previous: {section_names.name(edition, section)}"
      </a>
    }
    if next is some(section) {
      <a class="end" rel="next" href={addresses.section_path(comic, edition.id, section)}>
        "Next: {section_names.name(edition, section)}"
        <Icon name={icons.chevron_right}/>
      </a>
    }
  </nav>
}

view NothingToShow(show: Filter, search: Str) {
  <div class="empty">
    <strong>
      match show {
        _ if not search.is_blank() => "No matches in this section"
        :everything => "No conversations for you in this section"
        :unlocked => "Nothing unlocked in this section"
        :unread => "You're all caught up in this section"
        :reported => "No reports in this section"
        :own => "Nothing of yours in this section"
      }
    </strong>
    <p>"A section only has the posts that your reading allows."</p>
  </div>
}
