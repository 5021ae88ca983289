// How far the reader has got, with a button to tick the next issue or volume.
import icons { Icon }
import widgets/toasts
import ../../share/notation
import ../../src/catalog { Catalog }
import ../../src/reading { NamedRelease, Progress }
import ./chapter_map { ChapterMap }

pub view ReadingPanel(of: Catalog, progress: Progress) {
  <aside class="panel stack" aria-label="Your reading">
    <h2>"Your reading"</h2>
    <ChapterMap listed={of.chapters} finished={progress.finished}/>
    if progress.ticked.any(it => not it.unconfirmed.is_empty()) {
      <p class="alert warning">
        "An editor has added to something that you ticked. Your shelf says what."
      </p>
    }
    if progress.next is some(next) {
      <p class="next-up">
        <small class="muted">"Next in {next.edition}"</small>
        <br/>
        <strong>{next.release.name}</strong>
        ", {notation.describe(next.release.chapters)}"
      </p>
      <FinishButton next={next}/>
    }
    <a href="/comics/{of.id}/shelf">"Open my shelf"</a>
  </aside>
}

// This goes above a list, and only shows where the screen is so narrow that the panel is below it.
pub view ShortReading(of: Catalog, progress: Progress) {
  <div class="short-reading panel row">
    <p>
      <a href="/comics/{of.id}/shelf">"Your reading"</a>
      <br/>
      "{progress.finished.count().with_commas()} of {of.chapters.count().with_noun("chapter", "chapters")}"
    </p>
    if progress.next is some(next) { <FinishButton next={next}/> }
  </div>
}

view FinishButton(next: NamedRelease) {
  <button on.click={finish(next)}>
    <Icon name={icons.check}/>
    "I've finished {next.release.name}"
  </button>
}

action finish(next: NamedRelease) {
  overlap if running

  await Server.reading.set_ticked(next.id, copy next.release.chapters)
  if await toasts.show_with_button("{next.release.name} is ticked.", "Undo") {
    await Server.reading.set_ticked(next.id, none)
  }
}
