// The form that replies to one post.
import drafts
import editing { Draft }
import ../../share/chapters { Chapters }
import ../../share/notation
import ../../src/catalog { Catalog }
import ../../src/conversations { Post }
import ../../src/posts { Reply }
import ./chapter_picker { ChapterPicker }

pub view ReplyForm(parent: Post, inherited: Chapters, of: Catalog, finished: Chapters, on.close) {
  var draft = Draft<Reply>.blank()

  <form
    class="panel"
    edits={edit @draft}
    key={parent.id}
    on.submit={
      _ = await Server.posts.reply(of.id, parent.id, form)
      form.reset()
      on.close()
    }
  >
    <div>
      <label>
        "Your reply"
        <textarea value={edit @draft.body} required autofocus></textarea>
      </label>
      <small class="muted">
        if inherited.is_empty() {
          "Anyone can read it, unless you add chapters below."
        } else {
          "It's already hidden from anyone who hasn't finished {notation.describe(inherited)}."
        }
      </small>
    </div>
    <ChapterPicker
      label="What else it gives away"
      picked={edit @draft.gives_away}
      of={of}
      allowed={finished}
      inherited={copy inherited}
    />
    <drafts.Autosave name="reply to {parent.id}"/>
    <footer>
      <button
        type="button"
        on.click={
          form.reset()
          on.close()
        }
      >
        "Cancel"
      </button>
      <button class="primary">"Send reply"</button>
    </footer>
  </form>
}
