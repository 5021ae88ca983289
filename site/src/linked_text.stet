// A post's text, with the addresses of other posts drawn as links.
import browser
import router
import ../../share/addresses { Piece, Target }
import ../../src/links { Link }

// The server draws a visit's first screen, and can't ask the browser for this.
var own_host: Text? = none

task find_own_host { @own_host = window.location.host }

// What each link in a conversation reads, and the names that the server has for the board.
pub data Labels { by_post: Map<Target, Text>, board_names: List<Text> }

pub fn labels_for(found: [Link], board_names: [Text]) -> Labels {
  Labels { by_post: Map.of(found, link => (copy link.to, copy link.label)), board_names }
}

// Returns none if the piece stays as it was typed.
fn Labels.link_for(self, piece: Piece, host: Text?) -> Link? {
  address = try piece.address
  if not address.is_on_board(host, @board_names) { return none }
  Link { to: address.target, label: try @by_post.get(address.target) }
}

pub view LinkedText(text: Str, labels: Labels) {
  for at, piece in addresses.split(text) key at {
    if labels.link_for(piece, @own_host) is some(link) {
      <a href={way_to(link.to)}>{link.label}</a>
    } else {
      "{piece.text}"
    }
  }
}

// A link to the address that's already open would only scroll to the top of the page.
fn way_to(target: Target) -> Href {
  if router.segments().last() == target.id { "#post-{target.id}" } else { target.path() }
}
