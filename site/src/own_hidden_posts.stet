// A member's own posts that are hidden from them, which they can still delete.
import widgets/relative_time { RelativeTime }
import ../../share/notation
import ../../src/posts
import ./delete_button { DeleteButton }

pub view OwnHiddenPosts(comic: Int) {
  live hidden = Server.posts.own_hidden(comic)

  if @hidden is some(own) and not own.is_empty() {
    <div class="own-hidden">
      <p class="muted">
        "Your reading doesn't cover {own.size.with_noun("post", "posts")} of your own. You may have unticked something, or chapters may have been added."
      </p>
      <ul class="list">
        for post in own {
          <li>
            <div>
              <span>"Written " <RelativeTime at={post.written_at} is_past={true}/></span>
              <small>"Gives away {notation.describe(post.gives_away)}"</small>
            </div>
            <DeleteButton id={post.id}/>
          </li>
        }
      </ul>
    </div>
  }
}
