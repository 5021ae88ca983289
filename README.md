# Comic Talk Without Spoilers

A discussion board that shows each reader only the talk that their own reading allows. Editors record which chapters each issue or volume contains. Readers tick off what they've finished, in the magazine, the books or a translation, and see which conversations their last volume unlocked. Authors declare the chapters that a post gives away, and are told when each edition's readers will see it. If one declares too little, a reader can report it, and an editor adds the chapters.

NOTES.md has the rules, who may do what, and the open questions.

## Starting it
It's written in Stet, and its tests and `stet run --watch` need Node 22.15 or later.

    ADMIN_EMAIL=you@example.com ADMIN_PASSWORD=a-long-password stet run --watch

Open http://127.0.0.1:8081, sign in as that admin, and add a comic, an edition and its volumes. Anyone else joins with a code that's mailed to them, which `stet run` prints. Make them editors on the People screen, where any admin can also demote or disable any other.

    stet prove --thorough
    stet test --thorough --scripts    # this also needs Chromium and Python 3
    stet accept                       # after a change to the saved types

## What's proved, and what's tested
Proved, for every input:
- A reader's finished chapters are exactly those that were in a release when they ticked it, and still are, in any edition.
- The two functions that list posts for a reader never give one unless the reader has finished its chapters and those of every post above it. The filter that they share drops no post which the reader may see, if it's given parents first. That they give it all of the posts, in that order, is only tested.
- No mutation lets a member change the catalog, or lets anyone tick, mark as read, post or report from another's account. Only its author changes a post's words, and only they or an editor can delete them or add chapters. Only its reporter or an editor ends a report.
- No mutation takes a chapter off a post, or moves a post, and a reply is always in its parent's conversation.

Only tested:
- That previews, counts, order, search, ids and refusals give away nothing about a hidden post, and that nobody sees another's ticks. Those tables are private to one module, and src/visibility.tests compares the server's replies with a secret and without it.
- What the last volume unlocked, the chapters shown on a reply, and the counts. src/threads.tests compares conversations, reply counts and unlocked posts with a plain model.
- Reading typed chapters, unread marks, the steps of a report, accounts, and everything in the page.

Neither: someone who times the server's replies, or watches their page refresh after each save, can tell that there's activity which they aren't shown. Each list walks all of a comic's posts, which took about 50 ms with 20,000 of them.

## Reading the code
- share/chapters.stet has sets of chapters, which everything else is compared by.
- src/state.stet has the saved data, src/rules.stet what no change may do, and src/access.stet who may see what. The main rule is in src/visibility.stet.
- src/routes.stet lists the files that export queries and mutations, and site/src/app.stet lists the screens.

The page uses Stet's look, data table, pagination, tabs, dialogs, menus, toasts, tooltips and MultiSelect. It leaves out tree_view, since a reply is a whole post with forms in it and not a row to select; sortable, since releases go by their numbers; and range_slider, since a post's chapters can have gaps and side stories.

## Putting it online
Stet's pages are experimental.

For a hosting service, run `stet release --verify --target x86_64-linux-gnu` and then `stet deploy docker`, which adds a Dockerfile and out/backup. Ship everything in out/, and give it these settings. `stet doc DEPLOY BACKUPS` has the rest.
- HOST=0.0.0.0 serves other machines, and PORT is 8080 by default. HOSTS lists the names that people call it by, separated by commas, such as notes.example.com or a router's nas.lan or nas.fritz.box. The server refuses any other, apart from an address or a local name such as localhost.
- STET_BEHIND_PROXY=https says that a proxy in front of it handles TLS. With no proxy, as on a local network, set it to `none`. Passwords and cookies then travel unencrypted.
- DATA is the folder that it saves in, which has to be on a disk that lasts. After the first start, set DATA_THERE=1, so that it won't start empty if that disk is missing. Back it up with `out/backup --from FOLDER --to NEW_FOLDER`, and never with cp.
- ADMIN_EMAIL and ADMIN_PASSWORD add an admin. Use an address that's yours, since its mail can reset the password. If no admin can sign in, a new address adds another.
- SMTP is the mail relay's HOST:PORT, and SMTP_LOGIN is user:password@HOST if it needs a login. MAIL_FROM is the sender's address, and SITE_URL is where a mail's links lead.
