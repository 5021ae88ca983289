// A square for each of a comic's chapters, which is filled in once the reader has finished it.
import markup
import ../../share/chapters { Chapters }
import ../../share/notation

// With more chapters than this, the squares are too small for their numbers.
const most_numbered = 80

pub view ChapterMap(listed: Chapters, finished: Chapters) {
  live all = listed.list()
  live is_dense = @all.size > most_numbered

  <p class="tally">
    <strong>
      "{finished.count().with_commas()} of {@all.size.with_noun("chapter", "chapters")}"
    </strong>
    if not finished.is_empty() { <small class="muted">{notation.describe(finished)}</small> }
  </p>
  <ol class="chapter-map" class.dense={@is_dense} aria-hidden="true">
    for i, chapter in @all key i {
      alone = Chapters { spans: [chapter.span()] }
      <li
        class.done={finished.has(chapter)}
        class.side-story={chapter.strand is :side}
        data-tip={markup.attribute_text(notation.describe(alone))}
      >
        if not @is_dense { {notation.write(alone)} }
      </li>
    }
  </ol>
}
