// The banner at the top of a comic's screens, with the links between them.
import icons { Icon }
import ../../src/account
import ../../src/catalog { Catalog }

pub type ComicTab = talk | by_volume | shelf | catalog

pub view ComicHeader(of: Catalog, tab: ComicTab) {
  live is_editor = Server.account.is_editor()

  <div class="banner panel">
    <div class="halftone color-{of.comic.color.name}">
      <h1>{of.comic.title}</h1>
      if not of.comic.blurb.is_blank() { <p>{of.comic.blurb}</p> }
    </div>
    <nav aria-label="This comic">
      <a href="/comics/{of.id}" aria-current={if tab is :talk { "page" }}>
        <Icon name={icons.messages_square}/>
        "Talk"
      </a>
      <a href="/comics/{of.id}/sections" aria-current={if tab is :by_volume { "page" }}>
        <Icon name={icons.library}/>
        "By volume"
      </a>
      <a href="/comics/{of.id}/shelf" aria-current={if tab is :shelf { "page" }}>
        <Icon name={icons.book_check}/>
        "My shelf"
      </a>
      if @is_editor == true {
        <a href="/comics/{of.id}/catalog" aria-current={if tab is :catalog { "page" }}>
          <Icon name={icons.list_ordered}/>
          "Catalog"
        </a>
      }
    </nav>
  </div>
}
