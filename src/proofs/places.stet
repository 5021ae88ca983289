// The steps which show that each post is placed as the rule says, and that hidden posts make no
// difference to that.
part of places

// Each section has just the posts that `posts_in` gives, and is left out if that's none.
spec fn are_grouped(groups: Map<Section, List<VisiblePost>>, places: [Place]) -> Bool {
  every section: Section {
    own = places.filter(it => it.section == section and not it.is_deleted).map(it => it.post)
    if groups.get(section) is some(group) {
      own.size > 0 and identical(group, own)
    } else {
      own.size == 0
    }
  }
}

// The post at `at` has only been moved as far as its parent's section.
spec fn is_moved(was: [Place], now: [Place], at: Int) -> Bool {
  identical(now[at].post, was[at].post)
    and now[at].is_deleted == was[at].is_deleted
    and match was[at].post.parent {
      none => now[at].section == was[at].section
      some(parent) => any above in 0..at {
        was[above].post.id == parent
          and now[at].section == placing.later_of(was[at].section, now[above].section)
      }
    }
}

// The post's section is far enough for it, and so are just those that come later.
spec fn starts_at(db: State, comic: Int, edition: Int, place: Place) -> Bool {
  every section: Section {
    is_far_enough(db, comic, edition, section, place.post.id)
      == not section.is_before(place.section)
  }
}

proof fn is_placed(db: State, comic: Int, edition: Int, own: [Place], moved: [Place], at: Int) {
  require db.is_valid() and 0 <= at < moved.size == own.size
  require every done in 0..moved.size { is_moved(own, moved, done) }
  require every place in own { goes_by_own_chapters(db, comic, edition, place) }
  claim starts_at(db, comic, edition, moved[at])
  decreases at

  prove every above in 0..at { starts_at(db, comic, edition, moved[above]) } by {
    is_placed(db, comic, edition, own, moved, above)
  }
}

spec fn goes_by_own_chapters(db: State, comic: Int, edition: Int, place: Place) -> Bool {
  db.has_saved_post(place.post)
    and (every section: Section {
      (not section.is_before(place.section)) == (every chapter: Chapter {
        if db.declares(place.post.id, chapter) {
          is_listed_by(db, comic, edition, section, chapter)
        }
      })
    })
}

pub proof fn same_places(a: State, b: State, reader: Reader, edition: Int) {
  require reader.cannot_tell(a, b)
  claim if in_edition(a, reader, edition) returns xs and in_edition(b, reader, edition) returns ys {
    identical(xs, ys) and a.says_the_same(b, reader, xs.map(it => it.post))
  }

  state.same_posts(a, b, reader)
  if placer_for(a, reader.comic, edition) returns placer {
    prove every post in a.visible_posts(reader) {
      if by_own_chapters(a, placer, post) returns x and by_own_chapters(b, placer, post) returns y {
        identical(x, y)
      }
    }
  }
}
