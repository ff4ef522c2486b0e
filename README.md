# The Panel in Between

A relay comic that starts with its first and last panels. A host picks a cast, a length, an opening and an ending. Writers claim the empty panels, choose how things stand in them and add dialogue. From one panel to the next only one character can move or one object change hands, so the app lists what's unexplained on either side as they write, and accepts a panel only if the strip can still be finished. It draws each panel too, and a strip can be read, printed, or downloaded as a script.

    stet run --watch    # serves it at http://127.0.0.1:8081, and prints the code that it would mail you
    stet test           # needs Node 22.15 or later, and Chromium for a few tests
    stet prove

That needs no settings or data. Create an account, and choose "Host a strip" and then "Start from an idea". NOTES.md has the rules, who may do what, and the questions that the brief left open.

## What's proved
- **The check is exact.** A strip passes it just when its empty panels can be filled with at most one move or handover from each to the next. Looking at the nearest written panel on each side is enough to tell (share/continuity.stet and its proofs).
- **What's listed as unexplained between two panels is right.** Every difference is listed once, and nothing else is. Their wording, and the strip screen's choice of which gaps to list, are only tested.
- **A panel is accepted just when** its writer holds it, it keeps to the cast, it has words, and the strip can still be finished with it (`Strip.write`). What counts as keeping to the cast, and as having words, is only tested.
- **No change leaves a strip that can't be finished,** or a writer with two of its panels. A strip's type also checks that on every save.
- **No mutation breaks these rules** (src/strip_rules.stet): a claim isn't taken over before its time is up; only its holder writes a panel, and only its writer rewords it; a written scene isn't edited; a strip's host, cast, length and ends never change; only the host or staff retitle or delete a strip, or clear someone else's panel or note.

No object is ever in two places, and no panel has two holders, because the types have no way to say so.

## What's only tested
Everything on the page, including the drawings and the script. The 30 minutes that a claim lasts, the shelves, the refusals' wording, and that a strip's notes go with it. That a visitor sees no strips, and that only staff see email addresses. Races, old screens, lost replies, crashes and restarts are tested in simulation.

## Where things are
- share/ has the rules of the game, which the page and the server both run. Start at scene.stet and continuity.stet.
- src/ is the server. strip.stet changes a strip, access.stet says who may, and state.stet holds every save to the rules. Its .tests files include those that drive the page.
- site/src/ is the page, which starts in app.stet. art/ has the drawings.

No table is private, since everyone who is signed in may read every strip and note. A draft stays on its writer's device until it's handed in.

Anyone can join, unless share/joining.stet says otherwise. Staff invite and disable members, and admins give roles. Any admin can demote or disable another.

The page uses Stet's look, icons, avatars, dialogs, menus, tabs, toasts, relative times and drafts. It leaves out extra/sortable, since a scene is a choice for each character and has no order to drag, and extra/data_table, since the shelves are pictures with nothing to sort by column.

## Putting it online
Stet's pages are experimental, and `stet doc KNOWN.pages` lists their known bugs.

For a hosting service, run `stet release --verify --target x86_64-linux-gnu` and then `stet deploy docker`, which adds a Dockerfile and out/backup. Ship everything in out/, and give it these settings. `stet doc DEPLOY BACKUPS` has the rest.
- HOST=0.0.0.0 serves other machines, and PORT is 8080 by default. HOSTS lists the names that people call it by, separated by commas, such as notes.example.com or a router's nas.lan or nas.fritz.box. The server refuses any other, apart from an address or a local name such as localhost.
- STET_BEHIND_PROXY=https says that a proxy in front of it handles TLS. With no proxy, as on a local network, set it to `none`. Passwords and cookies then travel unencrypted.
- DATA is the folder that it saves in, which has to be on a disk that lasts. After the first start, set DATA_THERE=1, so that it won't start empty if that disk is missing. Back it up with `out/backup --from FOLDER --to NEW_FOLDER`, and never with cp.
- ADMIN_EMAIL and ADMIN_PASSWORD add an admin. Use an address that's yours, since its mail can reset the password. If no admin can sign in, a new address adds another.
- SMTP is the mail relay's HOST:PORT, and SMTP_LOGIN is user:password@HOST if it needs a login. MAIL_FROM is the sender's address, and SITE_URL is where a mail's links lead. Without SMTP a built server lets nobody join, and `SMTP=log` prints the mail instead.
