// The button with which an author deletes their post.
import icons { Icon }
import widgets/dialog
import ../../src/posts

pub view DeleteButton(id: Text) {
  fn delete() {
    detail = "Its words will be gone for good. Any replies to it will stay."
    if await dialog.confirm(
      "Delete your post?",
      detail,
      accept: "Delete it",
      is_destructive: true,
    ) {
      await Server.posts.delete(id)
    }
  }

  <button class="ghost small" on.click={await delete()}><Icon name={icons.trash}/>"Delete"</button>
}
