// Where a reader ticks off the issues and volumes that they've finished.
import extra/data_table/pagination { Pagination }
import widgets/dialog
import ../../share/addresses
import ../../share/chapters { Chapters }
import ../../share/notation
import ../../src/catalog { Edition, Release }
import ../../src/reading { Progress, ReleaseId, Ticked }
import ../../src/sections
import ../../src/unlocked
import ./chapter_map { ChapterMap }
import ./comic_header { ComicHeader }
import ./edition_tabs { EditionTabs }
import ./layout { Shell }
import ./unlocked_caption { UnlockedCaption }

const page_size = 48

view ShelfScreen(comic: Int, edit edition: Int? = none) at "/comics/{comic}/shelf" in Shell {
  live listed = await Server.catalog.of_comic(comic)
  live progress = await Server.reading.progress(comic)
  live tally = await Server.unlocked.tally(comic)

  // The shelf opens at the edition that they read last, and stays there whatever they untick.
  var usual_edition = @progress.last?.id.edition

  <title>"My shelf · {@listed.comic.title}"</title>
  <ComicHeader of={@listed} tab={:shelf}/>
  <div class="with-aside color-{@listed.comic.color.name}">
    <div class="stack">
      <hgroup>
        <h2>"Tick off what you've finished"</h2>
        <p>"Mix editions as you like. Nobody else can see your shelf."</p>
      </hgroup>
      for ticked in @progress.ticked if not ticked.unconfirmed.is_empty() key ticked.id {
        <Correction ticked={ticked} editions={@listed.editions}/>
      }
      if @listed.editions.is_empty() {
        <p class="empty">"The editors haven't listed any editions yet."</p>
      }
      <EditionTabs
        editions={@listed.editions}
        chosen={if @edition is none { @usual_edition } else { @edition }}
        on.choose={@edition = value}
      >
        view panel(shown) {
          <Shelf key={shown.id} comic={comic} edition={shown} progress={@progress}/>
        }
      </EditionTabs>
    </div>
    <aside class="panel stack" aria-label="Your reading">
      <h2>"Your reading"</h2>
      <ChapterMap listed={@listed.chapters} finished={@progress.finished}/>
      if @progress.last is some(last) { <UnlockedCaption last={last} tally={@tally}/> }
    </aside>
  </div>
}

view Shelf(comic: Int, edition: Edition, progress: Progress) {
  live ticked =
    Set.of(progress.ticked.filter(it => it.id.edition == edition.id).map(it => it.id.number))
  live first_unticked = edition.releases.find_where(it => not @ticked.has(it.number))
  live page_count = max(edition.releases.size.ceil_div(page_size), 1)
  live first_unread = edition.releases.find_where(it => not progress.finished.covers(it.chapters))
  var page = (@first_unread else max(edition.releases.size - 1, 0)) / page_size + 1
  live shown_page = @page.clamp(1, @page_count)
  live start = (@shown_page - 1) * page_size
  live talk = Server.sections.list(comic, edition.id)

  fn tick_up_to(last: Release) {
    unticked =
      edition.releases.filter(it => it.number <= last.number and not @ticked.has(it.number))
    question = "Have you finished everything up to {last.name}?"
    if await dialog.confirm(question, accept: "Tick all {unticked.size}") {
      await Server.reading.tick_all(comic, edition.id, unticked)
    }
  }

  fn untick_all() {
    if await dialog.confirm("Untick everything in {edition.details.name}?", accept: "Untick") {
      await Server.reading.untick_all(comic, edition.id, edition.releases.map(it => it.number))
    }
  }

  if edition.releases.is_empty() {
    <p class="empty">"Nothing is listed in this edition yet."</p>
  }
  <ul class="shelf">
    for release in edition.releases[@start..min(@start + page_size, edition.releases.size)] {
      <ReleaseTile
        id={ReleaseId { comic, edition: edition.id, number: release.number }}
        release={release}
        is_saved={@ticked.has(release.number)}
        finished={progress.finished}
        unread_posts={@talk?.rows.first_where(it => it.section == :release(release.number))?.unread}
        has_gap_before={
          @first_unticked is some(at) and edition.releases[at].number < release.number
        }
        on.catch_up={await tick_up_to(release)}
      />
    }
  </ul>
  <div class="row">
    if @page_count > 1 {
      <Pagination page={@shown_page} page_count={@page_count} on.change={@page = value}/>
    }
    if @ticked.size > 1 {
      <button class="ghost small end" on.click={await untick_all()}>"Untick all"</button>
    }
  </div>
}

// `unread_posts` is none if the release's section has no posts.
view ReleaseTile(
  id: ReleaseId,
  release: Release,
  is_saved: Bool,
  finished: Chapters,
  unread_posts: Int?,
  has_gap_before: Bool,
  on.catch_up,
) {
  // The box shows the tick that's being saved until the server replies.
  live pending = Server.reading.set_ticked.pending_for(id)
  live is_ticked = if @pending is some(call) { call.shown is not none } else { is_saved }
  live unread = release.chapters.minus(finished)

  <li class.ticked={@is_ticked}>
    <label>
      <input
        type="checkbox"
        aria-label={release.name}
        checked={@is_ticked}
        on.change={Server.reading.set_ticked(
          id,
          if checked { copy release.chapters } else { none },
        )}
      />
      <strong>{release.name}</strong>
      <span>{notation.describe(release.chapters)}</span>
      if not @is_ticked and not is_saved and @unread != release.chapters {
        <small>
          if @unread.is_empty() {
            "Read elsewhere"
          } else {
            "New to you: {notation.describe(@unread)}"
          }
        </small>
      }
    </label>
    if has_gap_before and not @is_ticked {
      <button
        class="link"
        aria-label="Tick all up to {release.name}"
        on.click={await on.catch_up()}
      >
        "Tick all up to here"
      </button>
    }
    <div class="talk">
      if unread_posts is some(count) {
        <a
          href={addresses.section_path(id.comic, id.edition, :release(id.number))}
          aria-label="{release.name} talk, {count} unread"
        >
          "Talk"
          <span class="badge" class.primary={count > 0}>"{count} unread"</span>
        </a>
      }
    </div>
  </li>
}

// Asks about the chapters that an editor has added to a release since the reader ticked it.
view Correction(ticked: Ticked, editions: List<Edition>) {
  edition = editions.first_where(it => it.id == ticked.id.edition) else return
  release = edition.releases.first_where(it => it.number == ticked.id.number) else return
  added = notation.describe(ticked.unconfirmed)

  <div class="correction panel row">
    <p>
      "Since you ticked {release.name} of {edition.details.name}, an editor has added {added} to it."
    </p>
    <button on.click={await Server.reading.set_ticked(ticked.id, copy ticked.unconfirmed)}>
      "I've read {added}"
    </button>
  </div>
}
