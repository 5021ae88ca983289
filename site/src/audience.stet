// Tells an author when each edition's readers will see their post.
import ../../share/chapters { Chapters }
import ../../share/notation
import ../../src/catalog { Edition }

pub view Audience(editions: List<Edition>, needs: Chapters) {
  if needs.is_empty() {
    <small class="muted">"Everyone will see it, even if they haven't started reading."</small>
    return
  }
  <small class="muted">"When each edition's readers will see it:"</small>
  <dl class="audience">
    for edition in editions {
      <div><dt>{edition.details.name}</dt><dd>{opens_when(edition, needs)}</dd></div>
    }
  </dl>
}

// Says how far someone who reads only this edition, in order, has to get.
fn opens_when(edition: Edition, needs: Chapters) -> Text {
  var so_far = Chapters {}
  for release in edition.releases {
    so_far = chapters.joined(so_far.spans + release.chapters.spans)
    if so_far.covers(needs) { return "After {release.name}" }
  }

  "Lacks {notation.describe(needs.minus(so_far))}"
}
