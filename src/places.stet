// Which of an edition's sections each post is in. Nothing about that is saved, so it follows the
// catalog and the posts as they are now.
import ../share/placing { Placer, Section }
import ./state { Reader, State, VisiblePost }

// A deleted post isn't one of its section's posts, but its replies still come no earlier than it.
pub data Place { post: VisiblePost, section: Section, is_deleted: Bool }

// Returns the place of each post that the reader may see, oldest first.
pub fn in_edition(db: State, reader: Reader, edition: Int) -> List<Place> {
  placer = placer_for(db, reader.comic, edition)
  moved_after_parents(db.visible_posts(reader).map(post => by_own_chapters(db, placer, post)))
}

fn placer_for(db: State, comic: Int, edition: Int) -> Placer {
  releases = db.releases.all().under((comic, edition)).to_list()
  Placer(releases.map(((key, release)) => (key.2, copy release.chapters)))
}

fn by_own_chapters(db: State, placer: Placer, post: VisiblePost) -> Place {
  Place {
    post,
    section: placer.section_for(db.given_away_by(post)),
    is_deleted: db.is_deleted(post),
  }
}

// A reply inherits its parent's section, so the chapters that it inherits are never gathered.
fn moved_after_parents(take places: List<Place>) -> List<Place> {
  var sections = Map<Text, Section>()
  for at in 0..places.size {
    if places[at].post.parent is some(parent) {
      inherited = sections.get(parent) else panic("a reply is only visible after its parent")
      places[at].section = placing.later_of(places[at].section, inherited)
    }

    sections[places[at].post.id] = places[at].section
  }

  places
}

// Returns the section's posts, oldest first.
pub fn posts_in(places: [Place], section: Section) -> List<VisiblePost> {
  places.filter(it => it.section == section and not it.is_deleted).map(it => it.post)
}

// Returns the posts of each section that has any, oldest first.
pub fn by_section(places: [Place]) -> Map<Section, List<VisiblePost>> {
  var posts = Map<Section, List<VisiblePost>>()
  for place in places {
    if not place.is_deleted { posts.get_or_insert(place.section, []).push(place.post) }
  }

  posts
}
