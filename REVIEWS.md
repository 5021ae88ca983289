# Reviews

Bugs 1, 6, 7 and 8 have since been fixed, and so has passing as "Admin" with an invisible character. The note under bug 8, on pasting `ch. 1–3, 5`, still holds.

## 2027-01-09, at d1d5965

I ran the built server, with its page in Chromium. I found five bugs, all to do with links. None shows a hidden post or loses anything that's saved.

The board below is the ticket's. H is Harbor's address, and R is that of a reply in it. S is the address in the browser after opening Harbor from Volume 1, which is H and then `?edition=2&section=1&show=everything&search=&page=1`.

### Bugs, worst first

**1. Punctuation after an address can swallow the writer's next word, or stop the link.**
- Input: Ann posts `See S--not the ending`.
- Right: "See Harbor--not the ending". The ticket and NOTES.md say that punctuation after an address isn't part of it.
- Seen: readers get "See Harbor the ending". The "not" is gone, and nothing shows that it was there.
- Likewise, `See H--not the ending` and `See H/R` have no link, and `See S/R` reads "See Harbor://…", followed by the rest of R as plain text.

**2. A reply's address doesn't go to the reply for someone who has to sign in first.**
- Input: give Harbor 20 more replies, and let R be the 13th of those. Bo is signed out, opens R in a window of 1200 × 800, and signs in on the form that's shown there.
- Right: the page starts at the reply, as the ticket and NOTES.md say, and as it does if he's already signed in.
- Seen: the page stays at the top, with the reply 2,551 pixels down and nothing highlighted on the screen. All 23 posts are marked as read, and reloading doesn't help. That happened in 16 of 16 tries at 1200 × 800 and 1920 × 1000, with and without HOSTS. At 390 × 700 it worked.
- Likewise, Cy opens R before ticking Volume 1, is told that it may need chapters, and presses "Back to the comics". Once it's ticked, Back shows Harbor at the top, and not at the reply.

**3. One member's title can scramble the words of another's post.**
- Input: Ann's title is "Harbor" and then the invisible character U+202E (right-to-left override). Bo posts `As in H, 2 of 13 sailors live (not 31).`
- Right: Bo's own words read as he typed them, whatever Ann calls her conversation.
- Seen: "As in Harbor.(13 ton) evil srolias 31 fo 2 ,". Links follow a title, so Ann can do this to posts that were written earlier.
- An ordinary Hebrew title does some of it too. With "נמל", Bo's "2" and his comma are drawn before the link.

**4. An unsent reply and the "New" labels vanish when the same conversation is shown at another of its addresses.**
- Input: Cy opens R, presses Reply on "lovely art" and types. Cy then presses "All conversations", and opens Harbor.
- Right: the draft is back, as it is after the same steps from H. It's the same reply to the same post.
- Seen: there's no sign of it, and Reply opens an empty form. It only comes back at R, so Cy has to find that link again.
- Likewise, a reader at H who is typing a reply follows a link to another reply in Harbor. The conversation is still on the screen, but the form has closed, and Reply opens an empty one. All 46 "New" labels have gone too. Back brings the draft back, but not the labels, and those posts now count as read.

**5. Part of another site's address is drawn as a link.**
- Input: `https://web.archive.org/web/*/H`, or `https://other.example/?a=1,2&next=H`.
- Right: both stay as typed. The ticket says so of other sites' addresses, and NOTES.md of one that's inside another.
- Seen: "https://web.archive.org/web/*/Harbor" and "https://other.example/?a=1,2&next=Harbor", so a reader can't copy the address that was meant.

### For the owner to decide
README.md or NOTES.md names each of these. I tried them, and they could hurt a user.
- **A comma in a chapter's number can spoil.** A post that declared "1,105" was listed for a reader who had finished only 1–200. The form did show "ch. 1" and "ch. 105" before it was sent.
- **An editor's wrong chapter can't be undone.** Adding 16 to an opening hid it, and Cy's reply to it, from Cy.
- **Deleting a reply closes its conversation for whoever is at its address.** That includes its author, who presses Delete and is told that the post doesn't exist or needs chapters. The only way on is "Back to the comics". A reply that was being typed is quoted there, but can't be sent.
- **An address under another of the board's names stays plain text.** With no HOSTS, one under localhost wasn't a link at 127.0.0.1, and its writer isn't told.
- **A link into a long conversation is slow to get there.** The page reached the reply after about 2 s with 500 posts, 4 s with 2,000, and 8 s with 5,000.

### What else I tried, and found right
- Six random boards, each with three editions, side stories, 40 posts, links and deletions, against a model of my own. Every row of "By volume" matched, and so did the posts, chapter labels, highlights and links on 77 screens.
- A hidden post beside one that never existed, when opening it, replying, reporting, marking it and asking for its links. A visitor's calls were refused.
- Addresses copied from a section after 18 odd searches, and addresses with huge comic numbers.
- 150 replies from three members at once, and the links to them after the server was killed.
- Copying without TLS, and the box that's shown when the browser refuses.
- A double click on "I've finished", a chapter typed but not entered, joining with an invited address, and "By volume" from 320 to 768 pixels wide.

## 2027-01-09, a second review, at cd70c83

I left links and sections' counts to the review above, and looked at the catalog, the chapter picker, drafts, moderation, accounts and the saved data. I ran the built server, with its page in Chromium. I found seven more bugs, of which 6 and 7 can spoil a reader. The five above are still open.

Unless a case says otherwise, Books has Volume 1 (1-4), Volume 2 (5-8, S1) and Volume 3 (9-12, S2, S3). Cy has ticked the first two, and everyone else all three. Ann's Harbor declares 2.

### Bugs, worst first

**6. A side story in the middle of a run puts later chapters into earlier issues.**
- Input: in an empty magazine, an editor adds Issue number `1`, Chapters `1-3, S1, 4-6`, and Chapters in each `1`. Cy has read up to the side story, and ticks only Issues 1 to 4.
- Right: Issue 4 is S1, and Issues 5 to 7 are chapters 4 to 6, as typed. Or else the run is refused. Neither the form nor NOTES.md says that the order is ignored.
- Seen: Issues 4 to 6 are chapters 4 to 6, and Issue 7 is S1, with no warning. Cy is shown "King dies", which declares 4.
- Likewise, `1-3, S1, 4-7` with 4 in each makes the first release 1–4.

**7. A restored reply has its words, but not the chapter that was typed for it.**
- Input: Bo replies to Harbor with "the king dies", and types `12` under "What else it gives away", without pressing Enter. He reloads, and presses "Send reply" on the draft that comes back.
- Right: the reply declares 12, as it does with no reload, where a typed chapter counts without Enter.
- Seen: the draft's chapter field is empty, and nothing says that part of it was dropped. The reply is saved with no chapters, and Cy is shown "the king dies".
- Closing and reopening the tab does the same, and so do Back and Forward. Leaving by a link on the page keeps the 12.

**8. Pasting a list of chapters and pressing Enter declares the whole comic.**
- Input: on Harbor, an editor chooses Moderate and "Add chapters to it", pastes `3, 5`, presses Enter, and presses "Add chapters".
- Right: Harbor needs ch. 2–3, 5, as it does when the same text is typed and Enter is pressed.
- Seen: Enter adds a third chip, "ch. 1–12 + side stories 1–3", which is shown before saving. Once it's saved, Harbor and Cy's own reply are hidden from Cy, and nobody can undo that.
- Typing `3,` and Enter adds that chip too, and so does a paste and Enter in "Start a conversation".
- Also, `ch. 1–3, 5`, which is how the page writes chapters, gives "ch. 1–3 (not a chapter)" and is refused.

**9. Two editors who add the same issue make one that doesn't exist.**
- Input: a magazine has Issues 1 to 10. Two editors have its catalog open, and each form offers number 11. Both type `11` under Chapters. One presses Add, and the other does so 0.3 s later.
- Right: the second is told "Issue 11 is already listed.", as happens to one who typed the number by hand.
- Seen: the second editor's number changes to 12 in the filled form, with no message. Issues 11 and 12 are both saved, each with chapter 11.

**10. The next page of conversations opens at its end.**
- Input: with 65 more conversations, Bo scrolls down the Talk list, or a section's, and goes to the next page.
- Right: he's at that page's first conversation, so that he can go on in order.
- Seen: he's still at the bottom, with only its 16th to 20th on the screen at 1200 × 900, and its 19th and 20th at 390 × 800.

**11. One member's name can break everyone's Talk list on a phone.**
- Input: someone joins with a name of 100 W's, and starts a conversation that declares "Nothing". Bo opens the Talk list at 390 × 800, in Chromium's phone mode.
- Right: the name wraps or is cut short, since the board accepted it.
- Seen: it runs out of its card and makes the page 1,363 pixels wide. The bar with Comics and Account is no longer on the screen.

**12. Searching long posts in Russian takes over three times the time allowed.**
- Input: one section has 15,000 conversations, each with 5,000 characters of Russian. Bo searches it for "зебра", which none has.
- Right: a fifth of a second, as the ticket for sections asked. README.md gives 170 ms for posts "at their longest".
- Seen: about 650 ms, in each of five tries. English took 60 to 160 ms, and Russian or Japanese posts of 500 characters about 140 ms.

### For the owner to decide
README.md or NOTES.md names each of these, and the review above doesn't list them. I tried them, and they could hurt a user.
- **Anyone can still pass as "Admin".** I joined as "Admin" followed by U+200B, a zero-width space. That byline has the same letters and width as the real admin's. It takes no second alphabet, which is README.md's example.
- **Correcting a mistyped volume can hide its talk from everyone.** Volume 1 was listed as 1-80, and Ann declared all of it. Once it was corrected to 1-8, her conversation and Bo's reply were gone for both of them and for the admin. The correction's dialog doesn't warn of that.
- **An author who mends a reported post can leave it folded, with no editor told.** Bo reported a spoiler, and Ann added the chapter, which neither Bo nor any editor had read. The post stayed reported for those who could see it, Bo couldn't take his report back, and the editors' count of reports was 0.

### What else I tried, and found right
- 2,000 replies from 16 callers, retried through five kills of the server. Each was saved once, and so was one sent from the page while the server was down.
- A log that was cut short, emptied or had a bit changed, and a second server on the same folder. Each was refused at the start. Data saved by af2a7d6 came through the upgrade with the same ticks, posts and reports.
- The daily limits with 16 calls at once, which let through exactly 500 posts and 30 reports.
- Two edits of one post, an editor removing a post that had just changed, and typing under a post that was then deleted or hidden. Nothing was overwritten, and the typed words were kept on the screen.
- Disabling a member whose page was open, another member signing in on that browser, a used reset link, disabled and withdrawn invitations, and joining after four taken names.
- Ten tabs in one browser, unticking offline, quick ticks on a slow line, Undo, Back after unticking, and double clicks on People and on a correction.
- Searches with accents, curly apostrophes, Greek and Turkish. Ticking 1,100 issues at once, and 36 open pages on a board of 15,000 posts.
