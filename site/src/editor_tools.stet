// What an editor can do to a post.
import calls { Seen }
import editing { Draft }
import icons { Icon }
import widgets/dialog
import widgets/menus
import ../../src/catalog { Catalog }
import ../../src/conversations { Post, Words }
import ../../src/reports { Case }
import ./chapter_picker { ChapterPicker }
import ./form_dialog { FormButtons, FormDialog }
import ../../share/chapters { Chapters }

pub view EditorTools(post: Post, words: Words, needs: Chapters, of: Catalog) {
  live decision = calls.deciding_on(Case { id: post.id, words, reported_for: post.reported_for })
  var is_adding = false
  var draft = Draft<List<Text>>.blank()

  fn remove() {
    detail = "Its words will be gone for good. Any replies to it will stay."
    question = "Remove {post.author}'s post?"
    if await dialog.confirm(question, detail, accept: "Remove it", is_destructive: true) {
      await Server.reports.remove_post(of.id, @decision.seen)
    }
  }

  <menus.Menu class="ghost small" popup_label="Moderate">
    view label() { <Icon name={icons.shield}/>"Moderate" }
    <menus.MenuItem on.click={@is_adding = true}>"Add chapters to it"</menus.MenuItem>
    if not post.reported_for.is_empty() {
      <menus.MenuItem on.click={await Server.reports.dismiss(of.id, @decision.seen)}>
        "Dismiss the report"
      </menus.MenuItem>
    }
    <menus.MenuItem on.click={await remove()}>"Remove the post"</menus.MenuItem>
  </menus.Menu>
  if @is_adding {
    <FormDialog title="Add chapters to {post.author}'s post" on.close={@is_adding = false}>
      <form
        edits={edit @draft}
        key={post.id}
        on.submit={
          await Server.reports.add_chapters(of.id, @decision.seen, form)
          @is_adding = false
        }
      >
        <ChapterPicker
          label="What else it gives away"
          picked={edit @draft}
          of={of}
          allowed={of.chapters}
          inherited={copy needs}
        />
        <p class="muted">
          "It will be hidden, with its replies, from anyone who hasn't finished them, even you. This can't be undone."
        </p>
        <FormButtons accept="Add chapters" on.cancel={@is_adding = false}/>
      </form>
    </FormDialog>
  }
}
