# The Panel in Between

This is a web app in which friends write a short comic together, starting from its first and last panels.

A host picks a cast and a length, and says how things stand in the opening and the ending: where each character is, and who holds each object. Writers then claim the empty panels, in any order, and work out what happened in between.

From one panel to the next, only one character can move or one object change hands. If the host makes the strip *face to face*, two characters also have to be in the same place to hand something over. The app lists what's still unexplained, and accepts a panel only if the strip can still be finished. It draws each panel too, and you can read the strip as a comic, print it or download its script.

## Write your first panel
Run this in the project's folder. It needs no settings or data.

    stet run --watch

1. When it prints `Open http://127.0.0.1:8081`, go to that address and press "Create an account".
2. Enter the email `ann@example.com`, the name `Ann` and the password `a-long-password`, and press "Join". No mail is sent. The terminal prints a code under "Your code to join", so type that in "Code" and press "Join" again.
3. Choose "Host a strip", "Start from an idea" and "The Cake That Went to Sea", and press "Start the strip". The page says "Hosted by Ann · 2 of 8 panels written", and lists four changes under "Still unexplained".
4. Press "Claim panel 2". The editor opens, with everyone where they were in panel 1.
5. Try something that can't happen yet. Beside "Who has the cake?", choose "Mrs. Pike". She's at the harbor and the cake is at the bakery, so the bar at the foot of the page begins "It doesn't fit: 3 things would have to change between panels 1 and 2". Press "Make it fit" to go back.
6. Beside "Where is Juniper?", choose "the harbor". In the field beside "Juniper" and "says", type `I know a shortcut!` The bar says "It fits. The strip can still be finished."
7. Press "Hand it in".

The strip's page now says "3 of 8 panels written". Panel 2, "by Ann", shows Juniper at the harbor saying your line. Three changes are still unexplained:

    Mrs. Pike gets the cake from Juniper
    Juniper gets the umbrella from Mrs. Pike
    Bolt goes from the bakery to the harbor

Anyone else who joins can claim the other panels, and leave notes in the "Writers' room". "Read it" shows the comic and its script. If you take a panel out, you can put it back, as long as its place is free and it still fits. [NOTES.md](NOTES.md) has the other rules, and says who may do what.

## Limits
- Pressing Enter on "Length" or "Face to face" starts the strip, whose cast, length and rule then can't be changed.
- Closing "Reword" or "Edit title and premise" drops what you typed there. A note that you haven't posted can be lost when you leave the page.
- If a neighboring panel has been written since you began yours, a reloaded editor may have empty fields, and offer your draft below the form.
- `Işık` and `IŞIK` count as two names in a cast, though in Turkish they differ only in case.
- Deleting a strip also destroys the panels that were taken out of it, even those that someone else could have put back.
- Two objects can have the same drawing, and then look alike in the comic.
- A printed strip includes the site's top bar.
- The downloaded script is plain text. Another program may wrap it differently, so that the rest of a long line looks like a line of its own.

## What's proved
`stet prove` shows that these hold for every input. They're about what the app works out, saves and sends.

- **A strip can always be finished.** In every saved strip, each character is in one place, each object has one holder, and two panels in a row obey the strip's rule.
- **The check is exact.** A panel is accepted just when its writer holds it, it uses the strip's cast, it has visible words, and the strip as it is then can still be finished. It's saved as it was sent, less any blank words. There are exact conditions too for starting a strip, claiming, rewording, clearing a place and putting a panel back.
- **The advice is right.** Each list of what's unexplained is a shortest way across its gap, and no gap is left out. A step can be done now, or undone, just when the rule allows it and it shortens that way. The scene that a writer starts from fits, with the fewest changes.
- **A panel has one holder,** and a writer holds one panel of a strip. A rival is refused for just 30 minutes from when the claim was made or last renewed, unless it's given back or freed.
- **People's work stays theirs.** Only its holder writes a panel, and only its writer rewords it. Nobody edits a note, a written scene, or a strip's cast, rule or length. Only the host or staff retitle or delete a strip, or clear someone else's claim, panel or note.
- **A request from an old screen removes no newer panel.** Taking out a panel goes ahead only if the request names that very panel, and deleting a strip only if it names every panel that's in the strip. A request about one panel changes no other.
- **A panel that's taken out is kept** until its place is filled or its strip is deleted. Only whoever took it out can look it up or put it back, and it comes back exactly as it was.
- **What's added is within bounds.** A new title, note or name is visible. A new strip's characters have different names, as do its places and its objects. Each new strip or note counts against a daily allowance.

The proofs take Stet's store, sign-in and clock on trust. The rules about changes say nothing of what an earlier build saved, so one of its panels may have only invisible words.

The limits on a cast's size and a text's length are checked at run time, and so is the rule that only staff set someone else's name.

## What's only tested
- Everything about how the page shows and acts on those rules is only tested. That includes the drawings, the script, the shelves, the names in credits, the wording of refusals, and that a button sends what the page showed.
- So are three things that the proofs rest on: which characters count as visible, which names count as the same, and which roles count as staff.
- Tests show that a visitor sees no strips, that only staff see email addresses, and that a taken-out panel's words don't leak by a copy or a guess.
- They also show that retitling, deleting and notes work for those who may, that the allowance starts over each day, and that older data opens.

The tests compare the server with a plain model, and simulate races, lost replies and crashes. Layout is tested only in Chromium. Speed was measured by hand, and the editor's bar has been tried above a phone's keyboard only by hand, with a pretend one.

## Working on it
    stet test --scripts    # needs Node 22.15 or later, and Python 3 and Chromium for a few tests
    stet prove

- share/ has the rules of the game, which the page and the server both run. Start at scene.stet, way.stet and continuity.stet.
- src/ is the server. In it, strip.stet changes a strip, access.stet says who may, and state.stet holds every save to the rules. Its .tests files include those that drive the page.
- site/src/ is the page, which starts in app.stet.
- test/ has scripts that run the built server. Its play.sh starts Chromium through scripts/chromium.sh.

[AGENTS.md](AGENTS.md) has the habits to keep, and says where the tests' helpers are.

The page uses Stet's look, icons, avatars, dialogs, menus, tabs, toasts, relative times and drafts. It leaves out extra/sortable, since a scene has no order to drag, and extra/data_table, since the shelves are pictures with nothing to sort by column.

## Putting it online
Stet's pages are experimental. Anyone who can reach the app can join it, unless you change share/joining.stet, and can then read every strip and note. A draft stays on its writer's device until it's handed in. Each member can add about 6 MB a day, but someone with many email addresses has that allowance for each. Staff invite and disable members, and admins give roles. Any admin can demote or disable another.

For a hosting service, run `stet release --verify --target x86_64-linux-gnu` and then `stet deploy docker`, which adds a Dockerfile and out/backup. Ship everything in out/, and give it these settings.
- HOST=0.0.0.0 serves other machines, and PORT is 8080 by default. HOSTS lists the names that people call it by, separated by commas, such as notes.example.com or a router's nas.lan or nas.fritz.box. The server refuses any other, apart from an address or a local name such as localhost.
- STET_BEHIND_PROXY=https says that a proxy in front of it handles TLS. With no proxy, as on a local network, set it to `none`. Passwords and cookies then travel unencrypted.
- DATA is the folder that it saves in, which has to be on a disk that lasts. After the first start, set DATA_THERE=1, so that it won't start empty if that disk is missing. Back it up with `out/backup --from FOLDER --to NEW_FOLDER`, and never with cp.
- ADMIN_EMAIL and ADMIN_PASSWORD add an admin. Use an address that's yours, since its mail can reset the password. If no admin can sign in, a new address adds another.
- SMTP is the mail relay's HOST:PORT, and SMTP_LOGIN is user:password@HOST if it needs a login. MAIL_FROM is the sender's address, and SITE_URL is where a mail's links lead. Without SMTP a built server lets nobody join, and `SMTP=log` prints the mail instead.

Older data is read as it is. A build from before panels could be put back refuses this one's data, so going back takes a backup.
