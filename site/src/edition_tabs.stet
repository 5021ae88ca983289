// A tab for each of a comic's editions, and the one that's chosen.
import widgets/tabs
import ../../src/catalog { Edition }

// The first edition is shown if none has the id `chosen`.
pub view EditionTabs(editions: List<Edition>, chosen: Int?, on.choose: Int, panel: view(Edition)) {
  edition = editions.first_where(it => it.id == chosen) else editions.first() else return

  <tabs.Tabs
    id="editions"
    aria-label="Editions"
    items={editions.map(it => it.id)}
    selected={edition.id}
    on.select={on.choose(value)}
  >
    view label(id) {
      {editions.first_where(it => it.id == id)?.details.name else ""}
    }
  </tabs.Tabs>
  <tabs.Panel id="editions" class="stack">panel(edition)</tabs.Panel>
}
