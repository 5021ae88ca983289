# Notes

## Open questions
None.

## Rules that always hold
A *release* is an issue or a volume. A *post* is a conversation's opening or a reply. Each edition divides a comic's posts into *sections*: "No spoilers", its releases by number, and "Not in this edition".

1. I'm only shown a post when I've finished every chapter that it gives away, and every chapter that the posts above it do. That goes for editors, admins and its author too.
2. A chapter counts as finished whichever edition I read it in.
3. Nothing tells me about someone else's hidden post: no preview, count, search result, section, link, order, id or refusal. Its address gives the same answer as one that never existed. Only the time that a reply takes may show roughly how many posts are hidden.
4. Only I can tick or untick my reading, and nobody else sees it. No change to the catalog finishes a chapter for me, except by putting back a removed release with chapters that counted when it was removed.
5. A post's chapters can be added to, but nobody takes one away, even if it was a mistake, and a reply never moves to another parent. Deleting a post doesn't free its replies, and deleted words never come back.
6. Nobody posts from my account or changes my words. Only I or an editor can delete my post or add to its chapters.
7. Only editors change the comics, their editions and what each release contains.
8. Only editors and admins are told who reported a post, and reports give away nothing about a hidden one.
9. Nobody new gets a name that another account has, apart from the admins added at startup.
10. In each edition, every undeleted post that I can see is in exactly one section, which is never earlier than its parent's.
11. Marking a section as read marks only its posts, and only for me. A post that's hidden from me stays as unread as it was.
12. A link leads to the very post whose address was copied, whatever is written, edited or deleted around it.
13. Drawing links never changes anyone's saved words, and reading a post marks nothing that it links to as read, unless that's in the same conversation.
14. A run's releases have exactly the chapters that were typed, in the order typed.
15. A form declares just the chapters that were typed or picked in it.
16. A link replaces only its address. All of the writer's other characters are shown.

### Who may do what
| Who | May |
|-|-|
| A visitor | Join and sign in. They see no comics and no talk |
| A member | See every comic's releases, tick their own, and read, write and report within what they've finished |
| An editor | Also keep the catalog, and on posts that they can see, see who made each open report and deal with it |
| An admin | Also see email addresses, give roles, invite people and disable them |

## Other rules
- A chapter is a number from 0 to 9,999, or a side story such as S1. Chapters and releases have no titles, since those can spoil.
- A comma always separates chapters, so "1,105" is chapters 1 and 105.
- A run is what's added with "Chapters in each". One that names a chapter twice is refused at the Chapters field, which says the first that's repeated, and adds nothing. Without "Chapters in each", order and repeats don't matter.
- An issue counts as a volume, so "unlocked" goes by the last release that you ticked, in any edition.
- A chapter that an editor adds to a release only counts when the reader confirms it. One that's taken out stops counting straight away, and has to be confirmed if it's listed again.
- "Tick all up to here" ticks in order, so the furthest release becomes the last one finished. A tick only adds to the chapters that count, even from an out-of-date screen. Ticking a release again doesn't make it the last, unless that confirms a chapter which an editor added.
- Ticks on a removed release stop counting, and count again if one is added under the same number, for the chapters that it has kept. If it was removed before listings were kept, its readers are asked to confirm its chapters. An edition can only be removed when it's empty, and a comic can't be.
- You can only declare chapters that you've finished, and only reply to a post that you can see.
- A member can send 500 new posts in 24 hours, counting any that are refused for what they haven't read. Editors have no limit, and a restart clears the counts.
- A member can send 30 reports in 24 hours, which are counted in the same way, so a refused one or a change of reason counts too. Taking one back is never limited, and doesn't give it back.
- Names are compared without case, the spaces around them or the characters that Unicode calls default ignorable, and with any run of white space as one space. They're kept as typed. A new one that has nothing else in it, has a direction control or is taken is refused at the name field, which for someone joining is once they've entered their code. "Admin" is always taken.
- A disabled account keeps its name, and an invitation holds one until it's withdrawn. Inviting the same address again may keep its name. Accounts whose names would now be refused go on working.
- Anyone with an email address may join. Nothing limits how often a member reads, and a conversation is sent whole.
- Your own hidden post stays hidden. "Yours" still lists its date and the chapters declared on it, so that you can delete it.
- The Talk list goes by the newest post that you can see in each conversation.
- Enter in a chapter field never sends its form. It adds what was typed, the first offer whose name has that text in it, or an offer that the arrow keys led to. A lone "S" matches no offer. In an empty field the list starts with a prompt, which adds nothing.
- Whenever the draft of a reply or a new conversation is put back in its form, so is all that was in its chapter field, with any text that hadn't been entered as a chip. A chip that was being corrected is replaced by its correction. One that isn't a chapter stops the post until it's mended.
- A new conversation has to declare its chapters, or say "Nothing". A reply may leave that blank.
- A deleted post loses its words and its author's name, and can't be replied to. It's only drawn if you can see a reply under it.
- A post is "unlocked" if you can see it, and couldn't without your last release, whenever it was written. A conversation is unlocked if it wouldn't have been in your list, and the Unlocked tab also has those that gained replies.
- A search has up to 200 characters, and finds the conversations in which one visible post has all of its words. It matches no folded post, even for its author or an editor.
- A post is unread until its conversation has been open with that post in it, or you've marked a section that it was in as read. Your own are never unread.
- One report folds a post away for everyone, and takes its title and text out of previews, until an editor decides or the reporter takes it back. Anyone who could see the post can still unfold it.
- Dismissing ends all of a post's open reports. None of those reporters, even an editor, can report it again until its author changes its title or text, and the page tells them so. Adding chapters doesn't lift that, and isn't a dismissal itself.
- An editor may add any listed chapter to a post, even one that they haven't read. That ends its reports as a spoiler. A report waits until some editor has read far enough to see the post.
- On a narrow screen, a short form of your reading is above a list of conversations or sections, and the whole of it is below.

### Sections
- A post belongs to the first release by which the edition has listed all that it needs, inherited chapters included. That goes by the catalog and the posts as they are now, and not by what you ticked. A section's posts are those that you can see and that aren't deleted, folded or not.
- "By volume" starts at the edition of your last release, or else the first, and leaves out sections with no posts. So do "Previous" and "Next", which open a section with no tab or search chosen. Your shelf links each release whose section has posts, ticked or not.
- On a phone, a row of "By volume" has its name and chapters on one line, and its three numbers, each with its word, on the next. It only takes more where those don't fit.
- Anyone who is signed in can open a section's address, and is only refused if its edition or release isn't in the catalog.
- A section lists conversations by their first post in it, oldest first and 20 to a page, whatever the tab or search.
- Its search, its tabs, and a card's counts and newest reply go by its own posts. So a title is only searched in the section of its opening post, a card counts posts and not replies, and "Yours" doesn't list your hidden posts there.
- A conversation that's opened from a section is shown and marked as read whole. The section's posts are highlighted, and the page starts at the one that's highest up. Its way back keeps the tab, search and page.
- "Mark section as read" asks first, with the number of unread posts. It marks all that are in the section when you answer, even one that came while it was asking.

### Links
- Each undeleted post has "Copy link". If the browser won't copy, the address is shown to copy by hand.
- An opening's address is its conversation's. A reply's has the same form, with the reply's own id, so it doesn't say which conversation it's in.
- A reply's address shows its whole conversation and marks that as read. The page starts at the reply, and only that is highlighted. A folded reply stays folded.
- The address of a deleted reply, of a conversation with nothing left in it, or of a post that's hidden or never existed says that the post doesn't exist or needs chapters that you haven't ticked, and marks nothing. A page that's open at such an address changes to that too.
- In a post's text, an address on this board that you could open is drawn as a link, in any comic. Any other stays as it was typed, such as a hidden post's, or a conversation's when all that's left in it is hidden from you. So does one that's inside another address, unless that other has the form of a post's, which ends at its id.
- An address is on this board if it starts with http:// or https://, and then has the host and port in your own address bar, or a name that's in the setting HOSTS.
- README.md says where an address ends. A link leaves out the query that it takes in, so it doesn't take you to the writer's section or search.
- A conversation's link reads its title as the Talk list now gives it, even "Deleted post" or "Reported post". A reply's reads "Ann's reply in Harbor".
- Titles, previews, the search and the edit form go by the text as it was typed. A link changes no count or order.
