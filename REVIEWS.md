# Reviews

## 2027-01-09, at d1d5965

I ran the built server, with its page in Chromium. I found five bugs, all to do with links. None shows a hidden post or loses anything that's saved.

The board below is the ticket's. H is Harbor's address, and R is that of a reply in it. S is the address in the browser after opening Harbor from Volume 1, which is H and then `?edition=2&section=1&show=everything&search=&page=1`.

### Bugs, worst first

**1. Punctuation after an address can swallow the writer's next word, or stop the link.**
- Input: Ann posts `See S--not the ending`.
- Right: "See Harbor--not the ending". The ticket and NOTES.md say that punctuation after an address isn't part of it.
- Seen: readers get "See Harbor the ending". The "not" is gone, and nothing shows that it was there.
- Likewise, `See H--not the ending` and `See H/R` have no link, and `See S/R` reads "See Harbor://…", followed by the rest of R as plain text.

**2. A reply's address doesn't go to the reply for someone who has to sign in first.**
- Input: give Harbor 20 more replies, and let R be the 13th of those. Bo is signed out, opens R in a window of 1200 × 800, and signs in on the form that's shown there.
- Right: the page starts at the reply, as the ticket and NOTES.md say, and as it does if he's already signed in.
- Seen: the page stays at the top, with the reply 2,551 pixels down and nothing highlighted on the screen. All 23 posts are marked as read, and reloading doesn't help. That happened in 16 of 16 tries at 1200 × 800 and 1920 × 1000, with and without HOSTS. At 390 × 700 it worked.
- Likewise, Cy opens R before ticking Volume 1, is told that it may need chapters, and presses "Back to the comics". Once it's ticked, Back shows Harbor at the top, and not at the reply.

**3. One member's title can scramble the words of another's post.**
- Input: Ann's title is "Harbor" and then the invisible character U+202E (right-to-left override). Bo posts `As in H, 2 of 13 sailors live (not 31).`
- Right: Bo's own words read as he typed them, whatever Ann calls her conversation.
- Seen: "As in Harbor.(13 ton) evil srolias 31 fo 2 ,". Links follow a title, so Ann can do this to posts that were written earlier.
- An ordinary Hebrew title does some of it too. With "נמל", Bo's "2" and his comma are drawn before the link.

**4. An unsent reply and the "New" labels vanish when the same conversation is shown at another of its addresses.**
- Input: Cy opens R, presses Reply on "lovely art" and types. Cy then presses "All conversations", and opens Harbor.
- Right: the draft is back, as it is after the same steps from H. It's the same reply to the same post.
- Seen: there's no sign of it, and Reply opens an empty form. It only comes back at R, so Cy has to find that link again.
- Likewise, a reader at H who is typing a reply follows a link to another reply in Harbor. The conversation is still on the screen, but the form has closed, and Reply opens an empty one. All 46 "New" labels have gone too. Back brings the draft back, but not the labels, and those posts now count as read.

**5. Part of another site's address is drawn as a link.**
- Input: `https://web.archive.org/web/*/H`, or `https://other.example/?a=1,2&next=H`.
- Right: both stay as typed. The ticket says so of other sites' addresses, and NOTES.md of one that's inside another.
- Seen: "https://web.archive.org/web/*/Harbor" and "https://other.example/?a=1,2&next=Harbor", so a reader can't copy the address that was meant.

### For the owner to decide
README.md or NOTES.md names each of these. I tried them, and they could hurt a user.
- **A comma in a chapter's number can spoil.** A post that declared "1,105" was listed for a reader who had finished only 1–200. The form did show "ch. 1" and "ch. 105" before it was sent.
- **An editor's wrong chapter can't be undone.** Adding 16 to an opening hid it, and Cy's reply to it, from Cy.
- **Deleting a reply closes its conversation for whoever is at its address.** That includes its author, who presses Delete and is told that the post doesn't exist or needs chapters. The only way on is "Back to the comics". A reply that was being typed is quoted there, but can't be sent.
- **An address under another of the board's names stays plain text.** With no HOSTS, one under localhost wasn't a link at 127.0.0.1, and its writer isn't told.
- **A link into a long conversation is slow to get there.** The page reached the reply after about 2 s with 500 posts, 4 s with 2,000, and 8 s with 5,000.

### What else I tried, and found right
- Six random boards, each with three editions, side stories, 40 posts, links and deletions, against a model of my own. Every row of "By volume" matched, and so did the posts, chapter labels, highlights and links on 77 screens.
- A hidden post beside one that never existed, when opening it, replying, reporting, marking it and asking for its links. A visitor's calls were refused.
- Addresses copied from a section after 18 odd searches, and addresses with huge comic numbers.
- 150 replies from three members at once, and the links to them after the server was killed.
- Copying without TLS, and the box that's shown when the browser refuses.
- A double click on "I've finished", a chapter typed but not entered, joining with an invited address, and "By volume" from 320 to 768 pixels wide.
