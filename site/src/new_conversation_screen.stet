// The form that starts a conversation.
import drafts
import editing { Draft }
import router
import ../../share/addresses { Target }
import ../../src/catalog
import ../../src/posts { Opening }
import ../../src/reading
import ./chapter_picker { ChapterPicker }
import ./comic_header { ComicHeader }
import ./layout { Field, Shell }

view NewConversationScreen(comic: Int) at "/comics/{comic}/new" in Shell {
  live listed = await Server.catalog.of_comic(comic)
  live progress = await Server.reading.progress(comic)
  var draft = Draft<Opening>.blank()

  <title>"New conversation · {@listed.comic.title}"</title>
  <ComicHeader of={@listed} tab={:talk}/>
  <div class="with-aside">
    <form
      class="panel"
      edits={edit @draft}
      key={comic}
      on.submit={
        id = await Server.posts.begin(comic, form)
        router.replace(Target { comic, id }.path())
      }
    >
      <h2>"Start a conversation"</h2>
      <Field label="Title" value={edit @draft.title} required autofocus/>
      <div>
        <label>
          "Your post" <textarea class="tall" value={edit @draft.body} required></textarea>
        </label>
      </div>
      <ChapterPicker
        label="What it gives away"
        picked={edit @draft.gives_away}
        of={@listed}
        allowed={@progress.finished}
      />
      <drafts.Autosave name="new conversation"/>
      <footer>
        <button
          type="button"
          on.click={
            form.reset()
            router.push("/comics/{comic}")
          }
        >
          "Cancel"
        </button>
        <button class="primary">"Post"</button>
      </footer>
    </form>
    <aside class="stack muted">
      <p>"Declare every chapter that your title or your post gives away, even by a hint."</p>
      <p>
        "Declare no more than that, and more people can join in. A side story shuts out everyone whose edition skips it."
      </p>
      <p>"You can add chapters later, but not take them away, since replies rely on them."</p>
    </aside>
  </div>
}
