// One conversation, with the replies that the reader has read far enough for.
import icons { Icon }
import page { Window }
import router
import ../../share/addresses { Origin, Slug }
import ../../share/filtering { Filter, Search }
import ../../share/needs { Needs }
import ../../share/placing { Placer, Section }
import ../../src/account
import ../../src/catalog { Edition }
import ../../src/conversations { Post }
import ../../src/links
import ../../src/reading
import ./comic_header { ComicHeader }
import ./layout { Shell }
import ./linked_text
import ./post_bubble { PostBubble }
import ./reading_panel { ReadingPanel }
import ./section_names

// `id` is the opening's, or a reply's. The parameters after it make up an Origin, if the
// conversation was opened from a section.
view ConversationScreen(
  comic: Int,
  id: Text,
  edition: Int? = none,
  section: Slug? = none,
  show: Filter = :everything,
  search: Search = "",
  page: Int = 1,
) at "/comics/{comic}/talk/{id}" in Shell {
  live listed = await Server.catalog.of_comic(comic)
  live progress = await Server.reading.progress(comic)
  live is_editor = await Server.account.is_editor()
  live posts = await Server.conversations.get(comic, id)
  live linked = await Server.links.in_conversation(comic, id)
  live board_names = await Server.links.board_names()
  live link_labels = linked_text.labels_for(@linked, @board_names)
  live conversation = @posts[0].id
  live needs_of_posts = needs.of_each(@posts.map(post => (post.depth, post.gives_away)))
  var unfolded = Set<Text>()
  live subject = subject_of(@posts, @unfolded)
  live unread = @posts.filter(post => post.is_unread).map(post => post.id)
  live origin: Origin? = if edition is some(edition_id) and section is some(slug) {
    Origin { edition: edition_id, section: addresses.section_named(slug), show, search, page }
  } else {
    none
  }

  live origin_edition = @listed.editions.first_where(it => it.id == @origin?.edition)
  live is_at_reply = id != @conversation
  live highlighted = if @is_at_reply {
    Set.of([id])
  } else if @origin is some(origin) and @origin_edition is some(in_edition) {
    posts_in(in_edition, origin.section, @posts, @needs_of_posts)
  } else {
    Set<Text>()
  }

  // These keep their label for the rest of the visit, though the server now counts them as read.
  var arrived = Set<Text>()

  task mark_read {
    run while not @unread.is_empty()
    restart on @unread

    for post_id in @unread { @arrived.add(post_id) }
    await Server.conversations.mark_read(comic, @conversation, @unread)
  }

  // Back and Forward return to where the reader was.
  task start_at_highlight {
    first = @posts.first_where(post => @highlighted.has(post.id)) else return
    if router.arrival is not :back_forward { Window.scroll_to("post-{first.id}") }
  }

  <title>"{@subject} · {@listed.comic.title}"</title>
  <ComicHeader of={@listed} tab={if @origin is none { :talk } else { :by_volume }}/>
  <div class="with-aside color-{@listed.comic.color.name}">
    <div class="stack">
      if @origin is some(origin) {
        name = @origin_edition.map(it => section_names.name(it, origin.section)) else "the section"
        <a class="back" href={origin.way_back(comic)}>
          <Icon name={icons.arrow_left}/>"Back to {name}"
        </a>
      } else {
        <a class="back" href="/comics/{comic}">
          <Icon name={icons.arrow_left}/>"All conversations"
        </a>
      }
      <h2 class="subject">{@subject}</h2>
      why_highlighted = if @is_at_reply { "The linked reply" } else { "In this section" }
      for at, post in @posts {
        <PostBubble
          post={post}
          link_labels={@link_labels}
          needs={@needs_of_posts[at]}
          of={@listed}
          finished={@progress.finished}
          is_editor={@is_editor}
          is_new={@arrived.has(post.id)}
          highlight={if @highlighted.has(post.id) { why_highlighted } else { none }}
          is_folded={is_folded(post, @unfolded)}
          on.unfold={@unfolded.add(post.id)}
        />
      }
    </div>
    <ReadingPanel of={@listed} progress={@progress}/>
  </div>
}

fn posts_in(
  edition: Edition,
  section: Section,
  posts: [Post],
  needs_of_posts: [Needs],
) -> Set<Text> {
  placer = Placer(edition.releases.map(it => (it.number, copy it.chapters)))
  var ids = Set<Text>()
  for at, post in posts {
    if post.words is not none and placer.section_for(needs_of_posts[at].chapters) == section {
      ids.add(post.id)
    }
  }

  ids
}

fn is_folded(post: Post, unfolded: Set<Text>) -> Bool {
  not post.reported_for.is_empty() and not post.is_own and not unfolded.has(post.id)
}

fn subject_of(posts: [Post], unfolded: Set<Text>) -> Text {
  opening = posts.first() else return ""
  if is_folded(opening, unfolded) { return "Reported post" }
  opening.words?.title else "Deleted post"
}
