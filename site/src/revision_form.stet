// The form in which an author edits their post.
import editing { Draft }
import ../../share/chapters { Chapters }
import ../../src/catalog { Catalog }
import ../../src/conversations { Post, Words }
import ../../src/posts { Revision }
import ./chapter_picker { ChapterPicker }
import ./form_dialog { FormButtons }
import ./layout { Field }

pub view RevisionForm(
  post: Post,
  words: Words,
  needs: Chapters,
  of: Catalog,
  finished: Chapters,
  on.close,
) {
  var draft = Draft.of(Revision { title: words.title, body: words.body })

  <form
    class="panel"
    edits={edit @draft}
    key={post.id}
    on.submit={
      await Server.posts.revise(of.id, post.id, form)
      on.close()
    }
  >
    if words.title is not none { <Field label="Title" value={edit @draft.title} required/> }
    <div>
      <label>"Your post" <textarea value={edit @draft.body} required autofocus></textarea></label>
    </div>
    <ChapterPicker
      label="What else it gives away"
      picked={edit @draft.gives_away}
      of={of}
      allowed={finished}
      inherited={copy needs}
    />
    <small class="muted">
      "Chapters that you add hide its replies too, and can't be taken away."
    </small>
    <FormButtons accept="Save" on.cancel={on.close()}/>
  </form>
}
