// The first screen, which has every comic.
import icons { Icon }
import ../../src/account
import ../../src/library { ListedComic }
import ./comic_forms { NewComicDialog }
import ./layout { Shell }

view LibraryScreen() at "/" in Shell {
  live listed = await Server.library.list()
  live is_editor = await Server.account.is_editor()
  var is_adding = false

  <header>
    <hgroup>
      <h1>"Comics"</h1>
      <p>"Pick one, tick off what you've read, and join the talk that's safe for you."</p>
    </hgroup>
    if @is_editor {
      <button class="primary" on.click={@is_adding = true}>
        <Icon name={icons.plus}/>
        "Add a comic"
      </button>
    }
  </header>
  if @listed.is_empty() {
    <div class="empty">
      <strong>"No comics yet"</strong>
      <p>"They'll be here once an editor has added one."</p>
    </div>
  }
  <ul class="library">
    for each_comic in @listed { <ComicCard listed={each_comic}/> }
  </ul>
  if @is_adding { <NewComicDialog on.close={@is_adding = false}/> }
}

view ComicCard(listed: ListedComic) {
  <li class="panel color-{listed.comic.color.name}">
    <div class="cover halftone">
      <h2><a class="whole-panel" href="/comics/{listed.id}">{listed.comic.title}</a></h2>
    </div>
    <div class="about">
      <p class="muted">{listed.comic.blurb}</p>
      <div class="standing">
        <progress
          aria-label="Chapters finished"
          value={listed.finished}
          max={max(listed.chapters, 1)}
        ></progress>
        <small>
          if listed.chapters == 0 {
            "No chapters are listed yet"
          } else {
            "You've finished {listed.finished.with_commas()} of {listed.chapters.with_noun("chapter", "chapters")}"
          }
        </small>
        <div class="row">
          <strong>{listed.conversations.with_noun("conversation", "conversations")}</strong>
          if listed.reported > 0 {
            <span class="badge warning">"{listed.reported} reported"</span>
          }
          if listed.unread > 0 { <span class="badge primary">"{listed.unread} unread"</span> }
        </div>
      </div>
    </div>
  </li>
}
