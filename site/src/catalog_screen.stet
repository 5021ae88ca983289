// Where editors record a comic's editions, and what each of their releases contains.
import icons { Icon }
import ../../src/account
import ../../src/catalog { Edition }
import ./comic_forms { EditComicDialog, EditEditionDialog, NewEditionDialog }
import ./comic_header { ComicHeader }
import ./edition_tabs { EditionTabs }
import ./layout { Shell }
import ./release_table { NewReleaseForm, ReleaseTable }

view CatalogScreen(comic: Int, edit edition: Int? = none) at "/comics/{comic}/catalog" in Shell {
  live listed = await Server.catalog.of_comic(comic)
  live is_editor = await Server.account.is_editor()
  var is_editing = false
  var is_adding = false

  <title>"Catalog · {@listed.comic.title}"</title>
  <ComicHeader of={@listed} tab={:catalog}/>
  if not @is_editor {
    <p class="alert">"Only editors can change the catalog."</p>
    return
  }
  <header>
    <hgroup>
      <h2>"Editions"</h2>
      <p>"Give a chapter the same number in every edition, whatever is printed on it."</p>
    </hgroup>
    <button on.click={@is_editing = true}>"Edit comic"</button>
    <button on.click={@is_adding = true}><Icon name={icons.plus}/>"Add an edition"</button>
  </header>
  if @listed.editions.is_empty() {
    <div class="empty">
      <strong>"No editions yet"</strong>
      <p>"Add one for each way to read it: the magazine, the collected books, a translation."</p>
    </div>
  }
  <EditionTabs editions={@listed.editions} chosen={@edition} on.choose={@edition = value}>
    view panel(shown) {
      <EditionEditor key={shown.id} comic={comic} edition={shown}/>
    }
  </EditionTabs>
  if @is_editing {
    <EditComicDialog of={@listed} on.close={@is_editing = false}/>
  }
  if @is_adding {
    <NewEditionDialog comic={comic} on.add={@edition = value} on.close={@is_adding = false}/>
  }
}

view EditionEditor(comic: Int, edition: Edition) {
  var is_editing = false

  <div class="row">
    <span class="badge">{edition.details.format.label}</span>
    <button class="ghost small" on.click={@is_editing = true}>"Edit edition"</button>
    if edition.releases.is_empty() {
      <button class="ghost small" on.click={await Server.catalog.remove_edition(comic, edition.id)}>
        "Remove edition"
      </button>
    }
  </div>
  <NewReleaseForm comic={comic} edition={edition}/>
  <ReleaseTable comic={comic} edition={edition}/>
  if @is_editing {
    <EditEditionDialog comic={comic} edition={edition} on.close={@is_editing = false}/>
  }
}
