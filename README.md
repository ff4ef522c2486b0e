# The Panel in Between

A relay comic that starts with its first and last panels. A host picks a cast, a length, an opening and an ending. Writers claim the empty panels, choose how things stand in them and add dialogue. From one panel to the next only one character can move or one object change hands, so the app lists what's unexplained on either side as they write, and accepts a panel only if the strip can still be finished. In a face-to-face strip, an object changes hands only where its two characters meet. Whoever takes a panel out can put it back, if it still fits. The app draws each panel too, and a strip can be read, printed, or downloaded as a script.

    stet run --watch    # serves it at http://127.0.0.1:8081, and prints the code that it would mail you
    stet test           # needs Node 22.15 or later, and Chromium for a few tests
    stet prove

That needs no settings or data. Create an account, and choose "Host a strip" and then "Start from an idea". NOTES.md has the rules, and who may do what.

## What's proved
**The rules of the game** (share/)
- **The check is exact.** A strip passes it just when its empty panels can be filled with at most one move or handover from each to the next, and if it's face to face, with no handover between two places. Looking at the nearest written panel on each side is enough to tell.
- **What's listed as unexplained is right.** A writer's two lists go back to the nearest written panel and on to the next. A strip's list has every stretch of empty panels, once and in order. Doing a list's steps in order leads from one scene to the other within the strip's rule, and no shorter way exists. Unless the strip is face to face, it has every difference once, and nothing else. Putting them into words and on the screen is only tested.
- **A step can be done now, or undone,** just when the rule allows that in the writer's scene and it leaves that side one change shorter. That the editor's buttons follow this is only tested.
- **Whether a panel would have fitted without meeting** is worked out exactly. That its refusal then says so is only tested, as is what a host is told.
- **The scene that a writer is offered fits** and keeps to the cast, and none that fits is fewer changes, under the strip's rule, from the nearest written panel before it. That the editor opens with it is only tested.
- **Keeping to the cast** means that each character is in exactly one of its places, each object has exactly one of them as its holder, and only they speak.
- **Having words** means a caption or a line that's visible by `lettering.is_visible`. Which characters count as visible is only tested, against Unicode's lists.
- **A new strip's names** are visible, and no two of a kind are the same by `lettering.name_key`. That this ignores case, spacing and invisible characters is only tested.

**Every saved strip** (src/strip.stet and its proofs)
- It can be finished under its own rule, its panels keep to the cast, those between the ends have words, no object is in two places, and no writer holds two panels. A slot has no way to have two holders.
- If it's face to face, an object that changes hands from one written panel to the next goes between two characters who are in the same place in both.
- Starting a strip, claiming, writing, rewording, clearing and putting back are proved to keep that true. For any other code, a strip's type checks it at run time. That check takes an invisible character for a word, so that what earlier builds saved can be read. A rule below keeps out new ones.

**What a request does** (src/panels.stet and src/strips.stet)
- **A panel is accepted just when** its writer holds it, it keeps to the cast, it has words, and the strip as it's then saved can still be finished with it. What's saved is that scene and those words, less any that are blank, in that writer's name.
- **A claim is granted just when** the panel is already that writer's, or is free and they hold no other in the strip. A rival is refused for 30 minutes from then or from its last renewal, unless it is given back or freed, and for no longer. That the page renews it as they work is only tested.
- **Hosting and rewording** are accepted just when they're valid, and for hosting, within the day's allowance. They save what was sent, less any blank words.
- **Clearing** a claim or a panel is accepted just when it's by its writer, the host or staff, it isn't an end, and the slot still has the writer and the panel that they saw. It empties the slot.
- **A panel is put back just when** the caller is the one who took it out, they're its writer, the host or staff, it's the one that their screen offered, nobody's claim on its place is still running, it keeps to the cast, it has words, and the strip can still be finished with it. What's saved is exactly that panel, in that place, in its writer's name. A panel with words that's taken out and put straight back leaves the strip as it was.
- **The page is sent a panel to put back just when** the reader took it out, could still take it out, and its place is free. That the button follows this is only tested.
- **Only one function can look inside a panel that's been taken out,** in any route now or later, and it gives it only to the user who took it out (src/main.stet and src/access.stet). Other code could still compare one with a guess, so that no reply to anyone else depends on its words is only tested.
- **Claiming, renewing, handing in, rewording, clearing and putting back change no other panel or claim,** in any strip.
- **Deleting a strip** destroys no panel in it but those in what the caller says they saw, and leaves the other strips alone. Retitling changes nothing else in its strip.
- **The page is sent the panels and the rule that are saved,** and works out the same scenes from them.

**No mutation, now or later, breaks these rules** (src/state.stet and src/strip_rules.stet)
- A claim runs for 30 minutes from when it's made or renewed, and isn't taken over before then.
- Only its holder writes a panel, only its writer rewords it, and a written scene isn't edited. The only other way to fill a place is to put back the panel that the caller took out of it, while they still could and no claim on it is running.
- A panel that's taken out is kept as it was, for whoever took it out. It's forgotten just when its place is filled or its strip is deleted.
- A strip's host, cast, rule and length never change, nor how things stand at its ends.
- Only the host or staff retitle or delete a strip, or clear someone else's claim, panel or note.
- A note is its author's, is never edited, and doesn't outlast its strip.
- A title, a note, a member's name or a panel between the ends has visible text when it's added or changed.
- Whatever makes the store's strips or notes grow is put on the caller's tally for the day, which can't be lowered or taken past its limit.

The proofs take Stet's store, sign-in and clock on trust. The rules about changes say nothing of rows that another release saved.

## What's checked at run time
That only staff set someone else's name, and the limits on a cast's size and a text's length.

## What's only tested
The page's screens, including the drawings, the script, that a host's typing isn't dropped unasked, and that the editor's verdict and the field being typed in stay in view. That a strip from before face to face, or from before panels could be put back, opens as it was. The shelves, whose name and claim a slot is shown with, and the refusals' wording. That retitling, deleting and notes work for those who may. That a visitor sees no strips, and that only staff see email addresses.

src/relay.tests has three people work on a strip at random, and compares the server with a plain model after each step. share/way.tests compares the ways with a search that tries every change. Races, old screens, lost replies, crashes and restarts are tested in simulation.

Speed was measured by hand, with the largest cast: the verdict follows a press in about 20 ms, and a shelf of face-to-face strips opens as fast as one of others. Taking out the largest panel, or putting it back, takes the server under a millisecond. The verdict's bar is meant to rise above a phone's keyboard, which has only been tried with a pretend one.

## Where things are
- share/ has the rules of the game, which the page and the server both run. Start at scene.stet, way.stet and continuity.stet.
- src/ is the server. strip.stet changes a strip, access.stet says who may, and state.stet holds every save to the rules. Its .tests files include those that drive the page.
- site/src/ is the page, which starts in app.stet. art/ has the drawings.

Everyone who is signed in may read every strip and note, so the only private table is that of panels that were taken out. Their words stay on the server until the place is filled or the strip is deleted. A draft stays on its writer's device until it's handed in.

Anyone can join, unless share/joining.stet says otherwise. src/allowance.stet limits what each member adds in a day, to about 6 MB, but someone with many email addresses has an allowance for each. Staff invite and disable members, and admins give roles. Any admin can demote or disable another.

The page uses Stet's look, icons, avatars, dialogs, menus, tabs, toasts, relative times and drafts. It leaves out extra/sortable, since a scene is a choice for each character and has no order to drag, and extra/data_table, since the shelves are pictures with nothing to sort by column.

## Putting it online
Stet's pages are experimental, and `stet doc KNOWN.pages` lists their known bugs.

For a hosting service, run `stet release --verify --target x86_64-linux-gnu` and then `stet deploy docker`, which adds a Dockerfile and out/backup. Ship everything in out/, and give it these settings. `stet doc DEPLOY BACKUPS` has the rest.
- HOST=0.0.0.0 serves other machines, and PORT is 8080 by default. HOSTS lists the names that people call it by, separated by commas, such as notes.example.com or a router's nas.lan or nas.fritz.box. The server refuses any other, apart from an address or a local name such as localhost.
- STET_BEHIND_PROXY=https says that a proxy in front of it handles TLS. With no proxy, as on a local network, set it to `none`. Passwords and cookies then travel unencrypted.
- DATA is the folder that it saves in, which has to be on a disk that lasts. After the first start, set DATA_THERE=1, so that it won't start empty if that disk is missing. Back it up with `out/backup --from FOLDER --to NEW_FOLDER`, and never with cp.
- ADMIN_EMAIL and ADMIN_PASSWORD add an admin. Use an address that's yours, since its mail can reset the password. If no admin can sign in, a new address adds another.
- SMTP is the mail relay's HOST:PORT, and SMTP_LOGIN is user:password@HOST if it needs a login. MAIL_FROM is the sender's address, and SITE_URL is where a mail's links lead. Without SMTP a built server lets nobody join, and `SMTP=log` prints the mail instead.

Older data is read as it is. A build from before panels could be put back refuses this one's data, so going back takes a backup.
