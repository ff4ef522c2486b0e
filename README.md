# The Panel in Between

A relay comic that starts with its first and last panels. A host picks a cast, a length, an opening and an ending. Writers claim the empty panels, choose how things stand in them and add dialogue. From one panel to the next only one character can move or one object change hands, so the app lists what's unexplained on either side as they write, and accepts a panel only if the strip can still be finished. In a face-to-face strip, an object changes hands only where its two characters meet. Whoever takes a panel out can put it back, if it still fits. The app draws each panel too, and a strip can be read, printed, or downloaded as a script. That file is plain text, which another program may wrap differently, so that there the rest of a long line could look like a line of its own.

    stet run --watch    # serves it at http://127.0.0.1:8081, and prints the code that it would mail you
    stet test           # needs Node 22.15 or later, and Chromium for a few tests
    stet prove

That needs no settings or data. Create an account, and choose "Host a strip" and then "Start from an idea". NOTES.md has the rules, and who may do what.

## What's proved
These rules are about what's worked out, saved and sent. How the page words them, shows them and acts on them is only tested. So are three things that several of them rest on: which characters count as visible, which names count as the same, and which roles count as staff. The proofs take Stet's store, sign-in and clock on trust.

A panel *keeps to the cast* if each character is in exactly one of the strip's places, each object has exactly one of them as its holder, and only they speak. It *has words* if its caption or one of its lines is visible. It *fits* if the strip can still be finished with it. A place is *free* if it isn't written, and no claim on it is still running.

**The rules of the game** (share/)
- **The check is exact.** A strip passes it just when its empty panels can be filled with at most one move or handover from each to the next, and if it's face to face, with no handover between two places. Looking at the nearest written panel on each side is enough to tell.
- **What's listed as unexplained is right.** A writer's two lists go back to the nearest written panel and on to the next. A strip's list has every stretch of empty panels, once and in order. Doing a list's steps in order leads from one scene to the other within the strip's rule, and no shorter way exists. Unless the strip is face to face, it has every difference once, and nothing else.
- **A step can be done now, or undone,** just when the rule allows that in the writer's scene and it leaves that side one change shorter.
- **Whether a panel would have fitted if the strip weren't face to face** is worked out exactly. That its refusal then says so is only tested, as is what a host is told.
- **The scene that's suggested to a writer fits** and keeps to the cast. None that fits is fewer changes from the nearest written panel before it.
- **A new strip's characters** all have visible names, and no two have the same. That goes for its places and its objects too.

**Every saved strip** (src/strip.stet and its proofs)
- It can be finished under its own rule, its panels keep to the cast, and no object is in two places.
- No panel has two holders, and no writer holds two of its panels.
- Each written panel between the ends has text, though in one that an early build saved, that may be invisible.
- If it's face to face, an object that changes hands from one written panel to the next goes between two characters who are in the same place in both.

Starting a strip, claiming, writing, rewording, clearing and putting back are proved to keep those true. For any other code, they're checked at run time.

**What a request does** (src/panels.stet and src/strips.stet)
- **A strip is started just when** its title and names are allowed, its ends keep to the cast, it can be finished, and its host has started fewer than 100 that day. What's saved is what they sent, less any blank words.
- **A claim is granted just when** the writer already holds that panel, or its place is free and they hold no other in the strip. A rival is refused for 30 minutes from then or from its last renewal, unless it is given back or freed, and for no longer.
- **A panel is accepted just when** its writer holds it, it keeps to the cast, it has words, and it fits the strip as it is at that moment. What's saved is that scene and those words, less any that are blank, in that writer's name.
- **A rewording is accepted just when** it's by the panel's writer, it doesn't clash with a change saved since they began, only the cast speaks, and the panel still has words or is an end. What's saved is those words, less any that are blank.
- **Giving back or freeing a claim, or taking out a panel, is accepted just when** it's by its writer, the host or staff, it isn't an end, and the place still has the writer and the panel that they saw. It empties the place. If the place is already empty that's refused, except that giving back a claim of one's own succeeds and does nothing. That the page sends what it showed when the button was pressed is only tested.
- **A panel is put back just when** the caller took it out and still could, it's the one that they asked for, its place is free, and it keeps to the cast, has words and fits. What's saved is exactly that panel, in that place, in its writer's name. A panel with words that's taken out and put straight back leaves the strip as it was.
- **Someone is offered a panel to put back just when** they took it out, they still could, and its place is free.
- **A panel that's been taken out can be looked up only for the person who took it out,** by any request, now or later (src/main.stet and src/access.stet). That its words reach nobody else in some other way, as by a copy or an answer to a guess, is only tested.
- **Claiming, renewing, handing in, rewording, clearing and putting back change no other panel or claim,** in any strip.
- **Deleting a strip** goes ahead only if the caller has named every panel that's written in it, and changes no other strip's panels or claims. Panels that were taken out of it go too, whoever could have put them back.
- **Retitling** changes nothing in its strip but the title and the premise.
- **The page is sent the panels and the rule that are saved,** and works out the same scenes from them.

**No request, now or later, breaks these rules** (src/state.stet and src/strip_rules.stet). They cover changes, and say nothing of what another release saved.
- A claim runs for 30 minutes from when it's made or renewed. Nobody takes it over before then, unless it's given back or freed.
- Only its holder writes a panel, only its writer rewords it, and a written scene isn't edited. The only other way to fill a place is to put back the panel that the caller took out of it, while they still could and the place is free.
- A panel that's taken out is kept as it was, for whoever took it out. It's forgotten just when its place is filled or its strip is deleted.
- A strip's host, cast, rule and length never change, nor how things stand at its ends.
- Only the host or staff retitle or delete a strip, or clear someone else's claim, panel or note.
- A note is its author's, is never edited, and doesn't outlast its strip.
- A title, a note, a member's name or a panel between the ends has visible text when it's added or changed.
- No request leaves more strips or notes than there were without counting them against the caller's allowance for the day. That count can't be lowered, or taken past its limit. When it starts over is only tested.

## What's checked at run time
That only staff set someone else's name, and the limits on a cast's size and a text's length.

## What's only tested
The page's screens, including the drawings, the script, that nothing typed in the form for a new strip is dropped unasked, that no field cuts what's typed in it, and that the editor keeps the field being typed in clear, and its verdict in view where there's room for both. That a strip from before face to face, or from before panels could be put back, opens as it was. The shelves, whose name and claim a slot is shown with, and the refusals' wording. That retitling, deleting and notes work for those who may. That a visitor sees no strips, and that only staff see email addresses.

src/relay.tests has three people work on a strip at random, and compares the server with a plain model after each step. share/way.tests compares the ways with a search that tries every change. Races, old screens, lost replies, crashes and restarts are tested in simulation. test/names.py has Chromium say where each letter is drawn, and checks that no member's name moves the text beside it on any screen. test/script_rows.py does the same for where a script's wrapped lines start, on screen and with the print styles.

Speed was measured by hand, with the largest cast: the verdict follows a press in about 20 ms, and a shelf of face-to-face strips opens as fast as one of others. Taking out the largest panel, or putting it back, takes the server under a millisecond. The verdict's bar is meant to rise above a phone's keyboard if that leaves room to type, which has only been tried by hand, with a pretend one.

## Where things are
- share/ has the rules of the game, which the page and the server both run. Start at scene.stet, way.stet and continuity.stet.
- src/ is the server. strip.stet changes a strip, access.stet says who may, and state.stet holds every save to the rules. Its .tests files include those that drive the page.
- site/src/ is the page, which starts in app.stet. art/ has the drawings.

Everyone who is signed in may read every strip and note, so the only private table is that of panels that were taken out. Their words stay on the server until the place is filled or the strip is deleted. A draft stays on its writer's device until it's handed in.

Anyone can join, unless share/joining.stet says otherwise. src/allowance.stet limits what each member adds in a day, to about 6 MB, but someone with many email addresses has an allowance for each. Staff invite and disable members, and admins give roles. Any admin can demote or disable another.

The page uses Stet's look, icons, avatars, dialogs, menus, tabs, toasts, relative times and drafts. It leaves out extra/sortable, since a scene is a choice for each character and has no order to drag, and extra/data_table, since the shelves are pictures with nothing to sort by column.

## Putting it online
Stet's pages are experimental, and `stet doc KNOWN.pages` lists their known bugs.

For a hosting service, run `stet release --verify --target x86_64-linux-gnu` and then `stet deploy docker`, which adds a Dockerfile and out/backup. Ship everything in out/, and give it these settings. `stet doc DEPLOY BACKUPS` has the rest.
- HOST=0.0.0.0 serves other machines, and PORT is 8080 by default. HOSTS lists the names that people call it by, separated by commas, such as notes.example.com or a router's nas.lan or nas.fritz.box. The server refuses any other, apart from an address or a local name such as localhost.
- STET_BEHIND_PROXY=https says that a proxy in front of it handles TLS. With no proxy, as on a local network, set it to `none`. Passwords and cookies then travel unencrypted.
- DATA is the folder that it saves in, which has to be on a disk that lasts. After the first start, set DATA_THERE=1, so that it won't start empty if that disk is missing. Back it up with `out/backup --from FOLDER --to NEW_FOLDER`, and never with cp.
- ADMIN_EMAIL and ADMIN_PASSWORD add an admin. Use an address that's yours, since its mail can reset the password. If no admin can sign in, a new address adds another.
- SMTP is the mail relay's HOST:PORT, and SMTP_LOGIN is user:password@HOST if it needs a login. MAIL_FROM is the sender's address, and SITE_URL is where a mail's links lead. Without SMTP a built server lets nobody join, and `SMTP=log` prints the mail instead.

Older data is read as it is. A build from before panels could be put back refuses this one's data, so going back takes a backup.
