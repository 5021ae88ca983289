// The labels on posts and conversations.
import icons { Icon }
import ../../share/chapters { Chapters }
import ../../share/notation

pub view NeedsBadge(needs: Chapters) {
  if needs.is_empty() {
    <span class="badge success needs">"No spoilers"</span>
  } else {
    <span class="badge needs"><Icon name={icons.book_open}/>{notation.describe(needs)}</span>
  }
}

pub view UnlockedBadge(text: Str = "Unlocked") {
  <span class="badge unlocked"><Icon name={icons.lock_open}/>{text}</span>
}
