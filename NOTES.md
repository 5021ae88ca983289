# Notes
A *release* is an issue or a volume. A *post* is a conversation's opening or a reply. Each edition divides a comic's posts into *sections*: "No spoilers", its releases by number, and "Not in this edition".

## Rules that always hold
1. I'm only shown a post when I've finished, in any edition, every chapter that it gives away, and every chapter that the posts above it do. That goes for editors, admins and its author too.
2. Nothing tells me about someone else's hidden post: no preview, count, search result, section, link, report, order, id or refusal. Its address gives the same answer as one that never existed. Only the time that a reply takes may show roughly how many posts are hidden.
3. Only I can tick or untick my reading, and nobody else sees it. No change to the catalog finishes a chapter for me, except by putting back a removed release with chapters that counted when it was removed.
4. A post's chapters can be added to, but nobody takes one away, even if it was a mistake, and a reply never moves to another parent. Deleting a post doesn't free its replies, and deleted words never come back.
5. Nobody posts from my account or changes my words. Only I or an editor can delete my post or add to its chapters.
6. Nobody new gets "Admin" or a name that another account has, apart from the admins added at startup. A disabled account keeps its name, and an invitation holds one until it's withdrawn, though inviting the same address again may keep it.
   - Names are compared without case, the spaces around them or the characters that Unicode calls default ignorable, and with any run of white space as one space. They're kept as typed.
   - A new name that's taken, has nothing else in it or has a direction control is refused at the name field, which for someone joining is once they've entered their code. An older account keeps such a name, and goes on working.
7. In each edition, every undeleted post that I can see is in exactly one section, folded or not, and that's never earlier than its parent's. It goes by the catalog and the posts as they are now, and not by what I ticked.
8. Marking a section as read marks only its posts, and only for me. A post that's hidden from me stays as unread as it was.
9. A link stands for its address and changes nothing else. It leads to the very post whose address was copied, whatever is written, edited or deleted around it, and all of the writer's other characters are shown. The saved words stay as typed, and titles, previews, the search and the edit form go by those. Reading a post marks nothing that it links to as read, unless that's in the same conversation.
10. A run, which is what's added with "Chapters in each", gives its releases exactly the chapters that were typed, in the order typed. One that names a chapter twice adds nothing, and the Chapters field says the first that's repeated. Outside a run, order and repeats don't matter.
11. A form declares just the chapters that were typed or picked in it.
12. Each role may only do what this table gives it.

| Who | May |
|-|-|
| A visitor | Join and sign in. They see no comics and no talk |
| A member | See every comic's releases, tick their own, and read, write and report within what they've finished |
| An editor | Also change the comics, their editions and what each release contains. On posts that they can see, they're told who made each open report, and deal with it |
| An admin | Also see email addresses, give roles, invite people and disable them |

## Other rules

### The catalog and ticks
- A chapter is a number from 0 to 9,999, or a side story such as S1. Chapters and releases have no titles, since those can spoil.
- A chapter that an editor takes out of a release stops counting straight away, and has to be confirmed if it's listed again.
- "Tick all up to here" ticks in order, so the furthest release becomes the last one finished. Ticking a release again doesn't make it the last, unless that confirms a chapter which an editor added.
- Ticks on a removed release stop counting, and count again if one is added under the same number, for the chapters that it has kept. If it was removed before listings were kept, its readers are asked to confirm its chapters. An edition can only be removed when it's empty, and a comic can't be.

### Writing
- A reply may leave its chapters blank, though a new conversation can't.
- Enter in a chapter field never sends its form. It adds what was typed, the first offer whose name has that text in it, or an offer that the arrow keys led to. A lone "S" matches no offer. In an empty field the list starts with a prompt, which adds nothing.
- Whenever the draft of a reply or a new conversation is put back in its form, so is all that was in its chapter field, with any text that hadn't been entered as a chip. A chip that was being corrected is replaced by its correction. One that isn't a chapter stops the post until it's mended.
- A deleted post loses its author's name with its words. It's only drawn if you can see a reply under it.

### Lists
- The Talk list goes by the newest post that you can see in each conversation.
- A post is "unlocked" if you can see it, and couldn't without the release that you ticked last, in any edition, whenever it was written. A conversation is unlocked if it wouldn't have been in your list, and the Unlocked tab also has those that gained replies.
- A post is unread until its conversation has been open with that post in it, or you've marked a section that it was in as read. Your own are never unread.
- "Yours" lists the date of each of your hidden posts and the chapters declared on it, so that you can delete it.
- A search has up to 200 characters, and finds the conversations in which one visible post has all of its words. It matches no folded post, even for its author or an editor.
- On a narrow screen, a short form of your reading is above a list of conversations or sections, and the whole of it is below.

### Reports
- One report folds a post away for everyone, and takes its title and text out of previews, until an editor decides or the reporter takes it back. Anyone who could see the post can still unfold it.
- A reporter whose report was dismissed, even an editor, is told that they can't make it again until the post's title or text changes. Adding chapters doesn't lift that, and isn't a dismissal itself.
- An editor may add any listed chapter to a post, even one that they haven't read. That ends its reports as a spoiler. A report waits until some editor has read far enough to see the post.

### Sections
- "By volume" starts at the edition of your last release, or else the first, and leaves out sections with no posts. So do "Previous" and "Next", which open a section with no tab or search chosen. Your shelf links each release whose section has posts, ticked or not.
- On a phone, a row of "By volume" has its name and chapters on one line, and its three numbers, each with its word, on the next. It only takes more where those don't fit.
- Anyone who is signed in can open a section's address, and is only refused if its edition or release isn't in the catalog.
- A section lists conversations by their first post in it, oldest first and 20 to a page, whatever the tab or search.
- Its search, its tabs, and a card's counts and newest reply go by its own posts. So a title is only searched in the section of its opening post, a card counts posts and not replies, and "Yours" doesn't list your hidden posts there.
- A conversation that's opened from a section is shown and marked as read whole. The section's posts are highlighted, and the page starts at the one that's highest up. Its way back keeps the tab, search and page.
- "Mark section as read" asks first, with the number of unread posts. It marks all that are in the section when you answer, even one that came while it was asking.

### Addresses and links
- Each undeleted post has "Copy link". If the browser won't copy, the address is shown to copy by hand.
- An opening's address is its conversation's. A reply's has the same form, with the reply's own id, so it doesn't say which conversation it's in.
- A reply's address shows its whole conversation and marks that as read. The page starts at the reply, and only that is highlighted. A folded reply stays folded.
- The address of a deleted reply, of a conversation with nothing left in it, or of a post that's hidden or never existed says that the post doesn't exist or needs chapters that you haven't ticked, and marks nothing. A page that's open at such an address changes to that too.
- In a post's text, an address on this board that you could open is drawn as a link, in any comic. Any other stays as it was typed, such as a hidden post's, or a conversation's when all that's left in it is hidden from you. So does one that's inside another address, unless that other has the form of a post's, which ends at its id.
- An address is on this board if it starts with http:// or https://, and then has the host and port in your own address bar, or a name that's in the setting HOSTS.
- A link leaves out the query that it takes in, so it doesn't take you to the writer's section or search.
- A conversation's link reads its title as the Talk list now gives it, even "Deleted post" or "Reported post". A reply's reads "Ann's reply in Harbor".
