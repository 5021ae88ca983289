import test_tabs { css }
import server/scenarios
import ./account { joined, signed_in }
import ./boards { add_comic, fill_board }
import ./main { play }
import ./posts { begin_talk, up_to_date }
import ./reading { finish }

test "each comic's card counts only the talk that the member may see" with scenarios, test_tabs {
  play(() => {
    (editor, bo) = (signed_in("admin"), joined("bo"))
    (comic, _) = (add_comic(editor), add_comic(editor, "Untouched"))
    _ = fill_board(up_to_date("ann", comic), comic)
    finish(bo, comic.id, comic.books, 1)
    _ = begin_talk(bo, comic.id, "My own", "1")
    tab = bo.open_tab("/")
    expect tab.texts(css(".standing small"))
      == ["You've finished 4 of 13 chapters", "You've finished 0 of 13 chapters"]
    expect tab.texts(css(".standing strong")) == ["3 conversations", "0 conversations"]
    expect tab.texts(css(".standing .badge")) == ["2 unread"]
  })
}
