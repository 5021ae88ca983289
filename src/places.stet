// Which of an edition's sections each post is in. Nothing about that is saved, so it follows the
// catalog and the posts as they are now.
part proofs/places

import ../share/chapters { Chapter, Chapters }
import ../share/placing { Placer, Section }
import ./state { Reader, State, VisiblePost }

// The rule itself: a post belongs to the first section by which the edition has listed every
// chapter that it depends on.
pub spec fn belongs_in(db: State, comic: Int, edition: Int, section: Section, id: Text) -> Bool {
  is_far_enough(db, comic, edition, section, id)
    and (every earlier: Section {
      if earlier.is_before(section) { not is_far_enough(db, comic, edition, earlier, id) }
    })
}

spec fn is_far_enough(db: State, comic: Int, edition: Int, section: Section, id: Text) -> Bool {
  every chapter: Chapter {
    if db.depends_on(id, chapter) { is_listed_by(db, comic, edition, section, chapter) }
  }
}

spec fn is_listed_by(
  db: State,
  comic: Int,
  edition: Int,
  section: Section,
  chapter: Chapter,
) -> Bool {
  match section {
    :no_spoilers => false
    :release(last) => any number: Int {
      number <= last
        and db.releases.row((comic, edition, number)) is some(release)
        and release.chapters.has(chapter)
    }
    :not_in_edition => true
  }
}

// The post is one of the section's, for this reader.
pub spec fn is_in(db: State, reader: Reader, edition: Int, section: Section, id: Text) -> Bool {
  db.may_see(reader, id) and db.has_words(id) and belongs_in(db, reader.comic, edition, section, id)
}

// A deleted post isn't one of its section's posts, but its replies still come no earlier than it.
pub data Place { post: VisiblePost, section: Section, is_deleted: Bool }

// Returns the place of each post that the reader may see, oldest first.
pub fn in_edition(db: State, reader: Reader, edition: Int) -> List<Place> {
  claim identical(result.map(it => it.post), db.visible_posts(reader))
  claim every place in result { place.is_deleted == db.is_deleted(place.post) }
  claim if db.is_valid() {
    every place in result {
      belongs_in(db, reader.comic, edition, place.section, place.post.id)
    }
  }

  placer = placer_for(db, reader.comic, edition)
  own = db.visible_posts(reader).map(post => by_own_chapters(db, placer, post))
  prove every place in own { goes_by_own_chapters(db, reader.comic, edition, place) }
  spec unmoved = own
  places = moved_after_parents(own)
  prove every at in 0..places.size {
    if db.is_valid() { starts_at(db, reader.comic, edition, places[at]) }
  } by {
    is_placed(db, reader.comic, edition, unmoved, places, at)
  }

  places
}

fn placer_for(db: State, comic: Int, edition: Int) -> Placer {
  claim every section: Section, chapter: Chapter {
    result.has_listed(section, chapter) == is_listed_by(db, comic, edition, section, chapter)
  }

  Placer(releases_of(db, comic, edition))
}

fn releases_of(db: State, comic: Int, edition: Int) -> List<(Int, Chapters)> {
  claim every (number, listed) in result {
    db.releases.row((comic, edition, number)) is some(release)
      and identical(release.chapters, listed)
  }

  claim every number: Int {
    if db.releases.row((comic, edition, number)) is some(release) {
      result.any(it => it.0 == number and identical(it.1, release.chapters))
    }
  }

  rows = db.releases.all().under((comic, edition)).to_list()
  rows.map(((key, release)) => (key.2, copy release.chapters))
}

fn by_own_chapters(db: State, placer: Placer, post: VisiblePost) -> Place {
  Place {
    post,
    section: placer.section_for(db.given_away_by(post)),
    is_deleted: db.is_deleted(post),
  }
}

// A reply inherits its parent's section, so the chapters that it inherits are never gathered.
fn moved_after_parents(take places: List<Place>) -> List<Place> {
  claim result.size == (old places).size
  claim every at in 0..result.size { is_moved(old places, result, at) }

  var positions = Map<Text, Int>()
  for at in 0..places.size {
    invariant every id, position in positions {
      0 <= position < at and places[position].post.id == id
    }

    if places[at].post.parent is some(parent) {
      above = positions.get(parent) else panic("a reply is only visible after its parent")
      places[at].section = placing.later_of(places[at].section, places[above].section)
    }

    positions[places[at].post.id] = at
  }

  places
}

// Returns the section's posts, oldest first.
pub fn posts_in(places: [Place], section: Section) -> List<VisiblePost> {
  places.filter(it => it.section == section and not it.is_deleted).map(it => it.post)
}

// Returns the posts of each section that has any, oldest first.
pub fn by_section(places: [Place]) -> Map<Section, List<VisiblePost>> {
  claim are_grouped(result, places)

  var posts = Map<Section, List<VisiblePost>>()
  for done, place in places {
    invariant are_grouped(posts, places[..done])

    if not place.is_deleted { posts.get_or_insert(place.section, []).push(place.post) }
  }

  posts
}

// ## What readers rely on

// A section's posts are just those that the rule puts there, each once.
pub proof fn sections_follow_the_rule(db: State, reader: Reader, edition: Int, section: Section) {
  require db.is_valid()
  claim if in_edition(db, reader, edition) returns places
      and posts_in(places, section) returns posts {
    (every id: Text {
      posts.any(it => it.id == id) == is_in(db, reader, edition, section, id)
    }) and db.is_oldest_first(posts)
  }
}

// No post is lost, and none is in two sections.
pub proof fn each_post_has_one_section(db: State, reader: Reader, edition: Int, id: Text) {
  require db.is_valid() and db.may_see(reader, id) and db.has_words(id)
  claim if in_edition(db, reader, edition) returns places {
    any place in places {
      every section: Section {
        is_in(db, reader, edition, section, id) == (section == place.section)
      }
    }
  }

  prove db.visible_posts(reader).any(it => it.id == id)
}

// A post's section can always be opened.
pub proof fn its_release_is_listed(db: State, comic: Int, edition: Int, number: Int, id: Text) {
  require belongs_in(db, comic, edition, :release(number), id)
  claim db.releases.has((comic, edition, number))

  earlier = if number > Int.min_value() { Section.release(number - 1) } else { Section.no_spoilers }
  prove not is_far_enough(db, comic, edition, earlier, id)
}

// Going through the sections in turn, nobody meets a reply before the post that it answers.
pub proof fn no_reply_is_before_its_parent(db: State, reader: Reader, edition: Int) {
  require db.is_valid()
  claim if in_edition(db, reader, edition) returns places {
    every reply in places {
      every above in places {
        if reply.post.parent == above.post.id { not reply.section.is_before(above.section) }
      }
    }
  }
}
