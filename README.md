# Comic Talk Without Spoilers

This is a discussion board for comics, which shows each reader only the talk that their own reading allows. It's for people who follow one comic in different ways, such as the weekly magazine, the collected books or a translation.

Editors record which chapters each issue or volume contains, and readers tick off the ones that they've finished. Whoever writes a post says which chapters it gives away. The board hides that post and its replies until you've finished those chapters, in any edition, and then tells you what your last volume unlocked.

Someone who comes late can go through the talk volume by volume. Every post has an address to copy, which becomes a link in another post. If a post declares too little, a reader can report it, and an editor adds the chapters.

The main rule is proved: the server only fetches a post for you once you've finished all that it needs, and a hidden post changes no preview or count. The page is only tested, and so is most of what the previews and counts say. [The details](#whats-proved-and-whats-only-tested) and [the limits](#limits) are below, and NOTES.md has the rest of the rules.

## Try it
You need Stet. Start the server from this folder, which makes an admin and saves everything in data/.

    ADMIN_EMAIL=you@example.com ADMIN_PASSWORD=a-long-password stet run

First, list a comic and write about it.

1. Open http://127.0.0.1:8080, and sign in as `you@example.com` with `a-long-password`.
2. Press "Add a comic", type `Tidewalker` as its title, and press "Add comic".
3. Press "Add an edition", name it `Books`, choose the format "Collected books", and press "Add edition".
4. Type `1-8` under "Chapters" and `4` under "Chapters in each", and press "Add". That lists two volumes.
5. Open "My shelf" and tick Volume 1, since you can only write about what you've finished.
6. Open "Talk", and press "Start a conversation". Give it the title `Harbor` and the text `It burns down!`. Type `2` under "What it gives away", press Enter, and press "Post".

Then come back as a second member.

7. Press "Sign out", and then "Create an account". Fill in `bo@example.com`, `Bo` and `another-password`, and press "Join".
8. No mail is sent, so look in the server's terminal for "Your code to join". Type the code from the next line under "Code", and press "Join" again.
9. Open Tidewalker. It says "No conversations for you yet", since Bo hasn't read chapter 2.
10. Open "My shelf", and tick Volume 1. It says "Volume 1 of Books unlocked 1 conversation."
11. Press "See what's new", and open Harbor.

An admin can make Bo an editor on the People screen, where any admin can also demote or disable any other.

## What's proved, and what's only tested
A proof covers every input, and a test only those that it tries. A *release* is an issue or a volume. A *section* has the talk that goes with one release, or is "No spoilers" or "Not in this edition".

### Proved
- **Who sees a post.** A post is fetched for you if, and only if, you've finished its chapters and those of every post above it. Posts are fetched oldest first. One is shown as unlocked exactly when it needs a chapter that you didn't have before your last release.
- **Previews and counts.** What you're sent, or refused, doesn't depend on a post that's hidden from you, on anyone else's ticks or read marks, or on who else had a report dismissed. Unless you're an editor or admin, it doesn't depend on who else made a report either. Writing, editing, deleting, reporting or moderating a post changes none of it for you, if it's hidden from you before and after. That covers the Talk list with any search, tab and page, the sections and their lists, a conversation at any of its addresses, its links, the library, what was unlocked, your progress and the catalog.
- **Hidden posts can't be touched.** Nobody can reply to, edit, report or moderate a post that they can't see, though an author can delete their own. Looking up a hidden post gives the same refusal as a missing one. The list of your own hidden posts has nobody else's, and gives each one's own date and chapters.
- **Ticks.** Ticking a release adds just the chapters that it lists and that the page says were on your screen. It takes none back, and changes no other tick. You've finished a chapter exactly when you ticked a release with it, in any edition, and that release has listed it ever since. No change to the catalog finishes a chapter for you, except putting back a removed release whose chapters counted then.
- **Writing.** The step that saves a post accepts it exactly when you've finished the chapters that it declares and, for a reply, can see its parent, which isn't deleted. It's saved with those chapters and that parent. A conversation only has no chapters if you said "Nothing". An editor who adds chapters adds just those, and deleting a post removes its words.
- **Labels.** Given a conversation's posts in order, a post's label has its own chapters and those of every post above it, at any depth. A reply has no label exactly when it adds nothing to its parent's.
- **Sections.** In each edition, every undeleted post that you can see is in exactly one section: the first by which the edition has listed all that the post needs. That's never before its parent's section, nor a release that isn't listed. Just those posts are picked out for a section, oldest first.
- **Read marks.** Marking a section as read marks just those of its posts that you can see, and is only refused if its comic, edition or release isn't in the catalog. Marking a conversation marks nothing outside it. Both mark only for you, and change nothing else.
- **Addresses and links.** Looking up an undeleted post that you can see gives its conversation, with that very post in it. A hidden post or a deleted reply is refused. You're only sent links to posts that you can see. Cutting a text into addresses and the words between them loses nothing.
- **Who may change what.** Only editors and admins change the catalog, and only an admin sets another's name. Nobody ticks, marks as read, posts or reports from another's account. Only its author changes a post's words, and only they or an editor can delete them or add chapters. Only its reporter or an editor ends a report.
- **Reports.** Dismissing ends just that post's open reports. Those reporters can't report it again unless its title or text changes.
- **Names.** No account gets a new name that another has, or "Admin", apart from an admin who is added at startup. No new name compares as empty, or has a direction control. This proof shares the code that compares names and finds those controls.
- **What stays.** Nothing takes a chapter off a post, moves a post or puts back deleted words. Every reply is in its parent's conversation and comes after it, and an opening post starts its own.

Several proofs rest on that last sentence, so a new version of the server also checks it on all of the saved posts, and won't start if it's false. The rules in src/rules.stet are checked at each save as well, apart from the one that the catalog finishes no chapter, which is only proved. The proofs take the store's word for its tables and indexes, trust sign-in to say who is calling and in what role, and say nothing of a call that panics.

### Only tested
- **The page.** Scenes test what it sends and how it draws the answers, including the example above. They cover "Copy link", and scrolling to a reply and highlighting it. No test can make a browser refuse to copy, so the box that then shows the address was only tried by hand.
- **The chapter field.** site/src/chapter_picker.tests takes generated steps in it, and then presses Enter or leaves the page. A form has to declare just what was typed or picked, and a draft has to keep that.
- **Whether the answers are right and complete.** That means previews, counts, order, search, filters, unread marks, which release was last and what you had before it, the order and chapters that labels are made from, and a section's row, cards, "Previous" and "Next". src/routes.tests takes generated steps both in the real exports and in a plain model, and compares the replies and what's refused. It has one comic and three members. It leaves out paging, the daily limits, and the count and names of reports that editors are shown, which have scenes.
- **Other ways to learn a secret.** The replies to writes, new posts' ids, the list of one's own hidden posts and the account routes mustn't give away a hidden post, another's ticks or who made a report. src/visibility.tests plays four scenes with a secret and without it, and compares all that the server sends. Another test checks that an open page is sent nothing when a hidden post is saved.
- **Whether the proof about previews leaves a query out.** test/queries_are_private.py fails for one that's neither in src/privacy.stet nor among its six exceptions, each of which has a reason.
- **Ticks and the catalog.** Tests cover unticking, and which chapters a corrected or restored release keeps. src/catalog.tests generates runs of releases, with and without repeats, which have to get the chapters typed, in that order.
- **Writing.** Tests cover the steps before a post is saved: reading the typed chapters, the daily limit, and passing on your words and edits. They also check that an editor can only add a listed chapter.
- **Links.** Tests cover where an address starts and ends, and so that a link takes the place of nothing else. They check that each address which should be a link is one, and what it reads.
- **Reports.** Tests check that a report is saved or taken back, and that a dismissed one can be made again once the post has changed.
- **Accounts and names.** Tests cover joining and signing in, and that only admins give roles and disable accounts. They check how names are compared, that every direction control is found, and that a free name is accepted.
- **Speed and memory.** test/large_board.py checks that the built server's sections answer within a fifth of a second, at the best of ten calls, with posts of 500 English characters. src/memory.tests checks that the lists' memory doesn't grow with the chapters that posts declare or inherit.

## Limits
### Writing and moderating
- A member can send 500 posts and 30 reports in 24 hours. A post that's refused for what they haven't read counts too, and so does a refused report or a change of reason. Taking a report back is never limited, and doesn't give it back. Editors have neither limit, and a restart clears the counts.
- Anyone may join, so someone with many email addresses can still fill the server, or fold many posts.
- Names that only look alike, as with letters from two alphabets, count as different.
- A comma always separates chapters, so an author who types "1,105" for 1105 declares chapters 1 and 105, and can spoil a reader.
- Nobody can take a chapter off a post. A wrong one, even an editor's, hides the post and its replies from everyone who hasn't finished it.
- Correcting a mistyped volume can hide its talk from everyone, since no editor can reach a post whose chapter has left the catalog. The dialog doesn't warn of that.
- An author can't read their own post while it's hidden from them, but can delete it.
- An author who mends a reported post by adding a chapter can leave it folded. If neither the reporter nor any editor has read that far, nobody can end the report, and no editor is told of it.
- Words that can't be put back in a form, such as an unsaved edit after a reload, are only quoted for copying. The quote has the last text that was typed in the chapter field, and not its chips.
- An issue counts as a volume when the board says what was unlocked, and a chapter that's added to either has to be confirmed by each reader.

### Links
- A link stands for the address up to the last letter or digit of its id. It takes in a query only in the form that the board itself writes, such as `?edition=2&section=1&show=everything&search=&page=1`, up to the last digit of the page number. Whatever follows is the writer's text, even another query or a fragment.
- Deleting a reply closes its conversation for whoever is at that reply's address, even its author. A reply that they were typing there can't be sent.
- An address that was copied under another of the board's names is only a link if that name is in HOSTS, and its writer isn't told. With no HOSTS, a visit's first screen shows addresses as typed until the page's script has come.

### Known bugs
- A reply's address may not scroll to the reply for someone who has to sign in first, or who comes Back to it after ticking its chapters. The conversation is still marked as read.
- A title that has a direction control, or is in a right-to-left script, can reorder the words around a link to it.
- An unsent reply only comes back at the address where it was typed, and not at another of the same conversation. Moving between those addresses also loses the "New" labels.
- A post's address inside another site's is drawn as a link if a character such as `*` or `,` comes before it, as in `https://web.archive.org/web/*/…`.
- Pasting "ch. 1–3, 5", which is how the page writes chapters, gives "ch. 1–3 (not a chapter)" and is refused.
- If two editors add the same issue at once, the second form's number can move on with no message, so the issue is saved under two numbers.
- The next page of a list of conversations opens at its end.
- A long name with no spaces makes the Talk list too wide for a phone.

### Speed
- Nothing limits how often a member reads. A conversation is sent whole, so a link into a long one is slow: it took about 2 s to reach the reply with 500 posts, and 8 s with 5,000.
- Someone who times the server's replies can tell roughly how many posts they aren't shown, since 20,000 hidden ones add about 9 ms. Each list walks all of a comic's posts, which took about 50 ms with 20,000 visible ones, and 330 ms with 100,000.
- Sections are worked out for each request. With 1,100 issues and 15,000 posts, listing, opening or marking one took 30 to 110 ms. With every post declaring all 20,000 chapters that there can be, it took about 300 ms.
- Searching a section of 15,000 full-length posts took 170 ms in English, but about 550 ms in Russian, which misses the aim of a fifth of a second.
- Links are worked out for each request too, from the conversations that they lead to. One link into a conversation of 5,000 posts took about 20 ms, and a conversation with 15,000 different links took about 100 ms.

## Working on it
The server is in src/, the page is in site/, and what both use is in share/. The tests and `stet run --watch` need Node 22.15 or later.

    stet run --watch                  # with the settings above, serves each edit at http://127.0.0.1:8081
    stet prove --thorough
    stet test --thorough --scripts    # this also needs Chromium and Python 3
    stet accept                       # after a change to the saved types

- share/chapters.stet has sets of chapters, which everything else is compared by.
- src/state.stet has the saved data, src/rules.stet what no change may do, and src/access.stet who may see what. The main rule is in src/visibility.stet, and src/structure.stet says how saved posts fit together.
- src/ticks.stet and src/listings.stet say which chapters a reader has finished, and src/read_marks.stet which posts they've read. src/naming.stet says which names count as the same.
- share/placing.stet says which section a set of chapters goes in, src/places.stet which one a post is in, and src/sections.stet lists and marks them.
- share/addresses.stet writes the addresses of posts and sections, and finds posts' in a text. src/links.stet says what each link reads, and site/src/linked_text.stet draws them.
- site/src/chapter_picker.stet draws the chapter field, whose states and steps are in site/src/chapter_field.stet.
- src/lookalikes.stet says what a member is meant to know, and src/privacy.stet proves that the queries tell them no more. The steps of that proof are in src/proofs/.
- src/routes.stet lists the files that export queries and mutations, and site/src/app.stet lists the screens. src/boards.tests has what the scenes start from.

The page uses Stet's look, data table, pagination, tabs, dialogs, menus, toasts, tooltips and MultiSelect. It leaves out tree_view, since a reply is a whole post with forms in it and not a row to select; sortable, since releases go by their numbers; and range_slider, since a post's chapters can have gaps and side stories. "By volume" turns off the data table's cards, which take a line for each column, and lays out its own rows on a phone.

## Putting it online
Stet's pages are experimental.

For a hosting service, run `stet release --verify --target x86_64-linux-gnu` and then `stet deploy docker`, which adds a Dockerfile and out/backup. Ship everything in out/, and give it these settings. `stet doc DEPLOY BACKUPS` has the rest.
- HOST=0.0.0.0 serves other machines, and PORT is 8080 by default. HOSTS lists the names that people call it by, separated by commas, such as notes.example.com or a router's nas.lan or nas.fritz.box. The server refuses any other, apart from an address or a local name such as localhost. Members' pages are sent these names, so that an address under any of them is drawn as a link.
- STET_BEHIND_PROXY=https says that a proxy in front of it handles TLS. With no proxy, as on a local network, set it to `none`. Passwords and cookies then travel unencrypted.
- DATA is the folder that it saves in, which has to be on a disk that lasts. After the first start, set DATA_THERE=1, so that it won't start empty if that disk is missing. Back it up with `out/backup --from FOLDER --to NEW_FOLDER`, and never with cp.
- ADMIN_EMAIL and ADMIN_PASSWORD add an admin. Use an address that's yours, since its mail can reset the password. If no admin can sign in, a new address adds another.
- SMTP is the mail relay's HOST:PORT, and SMTP_LOGIN is user:password@HOST if it needs a login. MAIL_FROM is the sender's address, and SITE_URL is where a mail's links lead.
