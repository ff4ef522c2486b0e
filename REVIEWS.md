# Reviews

## 2027-01-09, at 6b1d7c7
I found three small bugs, all in how typed text is shown or compared. I found no way to lose a saved panel, leak a withdrawn one, or save a strip that can't be finished.

### Bugs, worst first
1. **A writer can still put words under another's name in the script, on screen and in print.**
   - Input: Ann hosts a strip of 6 panels. Bo claims panel 2, and types two lines in the editor. Fox's is `Nice day.`, 100 spaces and `PANEL 3 (by Ann)`. Owl's is `I hate you all.` He hands it in, and Ann opens "Read it" and then "Script".
   - Right answer: it all reads as Bo's dialogue. NOTES.md credits a panel to its writer, and takes line breaks out of the script. Commit 5e269e1 called the same forgery a bug when it was done with line breaks.
   - What it did: at 1280 pixels wide, and printed to PDF, Bo's panel ends as below, with the false heading at the margin like a real one. It lacks the blank line above it, and the real panel 3 still follows. The script's own text has it on one line.

             FOX: Nice day.
         PANEL 3 (by Ann)
             OWL: I hate you all.

2. **A host's name in a right-to-left alphabet scrambles the count of panels.**
   - Input: a member named `דנה` hosts a strip of 12 panels, of which 10 are written. Anyone opens its page.
   - Right answer: "Hosted by", the name, and then "· 10 of 12 panels written".
   - What it did: from left to right, it shows "Hosted by 10 ·", the name, and then "of 12 panels written".

3. **Two characters can have one Turkish name, in different case.**
   - Input: host a strip whose characters are `Işık` and `IŞIK`.
   - Right answer: it's refused. NOTES.md says that two characters can't have the same name, "whatever its case".
   - What it did: it started the strip. `Straße` with `STRASSE`, and `Σας` with `ΣΑΣ`, are refused.

### For the owner to decide
I saw each of these. They may be deliberate, but could hurt someone.
- **A host's "Take out" can do nothing, and not say so.** Ann confirms it just as Bo takes the same panel out. She sees an empty place and no message, though she was told that it could be put back. She isn't offered that, and Bo is, so he can restore the panel that she meant to remove. A test asks for this.
- **Typing is dropped with no question or notice in three places.** A click outside the "Reword" dialog, or outside "Edit title and premise", closes it and discards the text. A note that's typed but not posted is gone after "Claim panel" and Back, though it survives "Read it" and Back.
- **A panel that the host took out by mistake can be lost to its writer.** If someone writes a neighbor that clashes, "Put it back" is refused until that neighbor is taken out (the open question in NOTES.md). Meanwhile the page shows its words to nobody, not even its writer, so they can't be copied into a panel that fits.
- **Deleting a strip destroys panels that other people could still put back.** The host can't see those, and the question doesn't count them.
- **A host can't keep a writer out.** Bo handed in the same words again as soon as Ann had taken them out. Only staff can stop him.
- **Anyone can join under another member's name.** A second "Ann" wrote a panel that reads "by Ann", and the credits list the two of them once.
- **Printing includes the site's top bar,** with the reader's name and "Sign out". In a panel with four places, it also cuts "the castle kitchen" and "the castle keep" to the same label.

### What I tried that held
- **On the built server:** a visitor, and staff acting above their rank. Scenes, speakers and positions outside the cast or the strip. A withdrawn panel's words in the host's, another writer's and an admin's pages, and right and wrong guesses at them, which get the same replies. Forty races between two put-backs, a claim and a clashing neighbor. The 1,001st note, and paging through notes and shelves.
- **Saved data:** a kill and restart, a journal cut in half (it refuses to start), and a store written by the build at 4290581, which opens as it was. That build refuses today's data, and its panel of invisible words isn't put back, as documented.
- **In Chromium:** hosting, writing, rewording, putting back and deleting, with double clicks, reloads, a second tab, a session that ends while typing, pasted line breaks, bad addresses and the largest panels.
- **In simulation:** a panel that changes behind an open question, a panel put back over someone's draft, lost and repeated requests, and whether outages or other writers renew a claim.
- **The face-to-face search,** on 150,000 random pairs of scenes with the largest cast. None took 3 ms.

## 2027-01-09, a second review, at b9382fc
I looked where the first review didn't, and found three more small bugs, all in the page. I found no way to lose a saved panel, leak a withdrawn one, or save a strip that can't be finished. The code hasn't changed since the first review, so its bugs are still open.

### Bugs, worst first
1. **A member's name can change the email address that staff see for them, and garble other writers' credits.**
   - Input: `Em Lee` joins with em.lee@example.com. Someone else joins with moc.elpmaxe@eel.me, under the name `Em Lee`, a space and U+202E (right-to-left override). An admin opens "People".
   - Right answer: the second row shows moc.elpmaxe@eel.me. NOTES.md says that names needn't differ, so the address is all that staff have to go by.
   - What it did: both rows read "Em Lee (em.lee@example.com)", and look exactly alike, each beside "Make admin" and "Disable". An exact copy takes a mailbox at the mirrored address, but any member can have theirs shown backwards.
   - Also: Ann hosts a strip, and `Eve` with U+202E after it, Bo and Em Lee write panels 2, 3 and 4. The comic in "Read it" should end "Written by Ann, Eve, Bo and Em Lee", as the script's credits do. It shows "Written by Ann, EveeeL mE dna oB ,".

2. **In a short window, the editor's verdict covers the field being typed in, and the rest of the form.**
   - Input: host a face-to-face strip of 6 panels that opens with Fox in the den with the key, and Owl in the wood. Bo claims panel 2, gives the key to Owl and types in line 1. His window is 480 by 237 CSS pixels, which is about a 1920 by 1080 screen at 400% zoom.
   - Right answer: he sees what he types. NOTES.md says that the verdict and "Hand it in" are kept "clear of the field being typed in".
   - What it did: the verdict's bar runs from 34 to 177 pixels down, and hides the field, at 55 to 90. With the top and bottom bars, it leaves a slit of 4 pixels for the form. The same happens at 320 by 256. There and at 427 by 230, even a panel that fits has its field partly under the top bar. At 568 by 270 and 683 by 328, the field is clear.

3. **The editor takes only 70 emoji in a line or a caption.**
   - Input: claim a panel, and paste 100 of 🎂 into line 1, or type 75 into the caption.
   - Right answer: it takes them all. NOTES.md allows "up to 140 characters" in a line, and test/largest_strip.py has the server save 140 of this one, in lines and captions.
   - What it did: it kept 70, and dropped the rest with no message.

### For the owner to decide
I saw each of these. They may be deliberate, but could hurt someone.
- **Enter on the "Length" slider or the "Face to face" box starts the strip at once,** if it has a title. Its cast, length and rule can't then be changed, so a host who wasn't done has to delete it and set it all up again. Enter in the title or a name is stopped from doing that.
- **A pasted line is cut to 140 characters with no message.** A sentence of 162 that ended "going to give it back to nobody, ever." was handed in as "going to give it". A premise or a note that's too long is refused, with the reason.
- **A draft can look lost when a neighbor has been written.** Bo types in panel 4, Cy hands in a panel 3 with another scene, and Bo reloads. His fields are empty. The draft is kept, but at 1280 by 900 only one line about it shows, and "Continue here" is out of view.
- **Two objects can have the same drawing, and the comic doesn't label objects.** With "the real key" and "the fake key", it looks as if one key is in two places. The script tells them apart.
- **A long name breaks its owner's top bar.** At 800 pixels wide, a name of nearly 100 characters covers part of "Host a strip", and pushes "Sign out" off the screen.

### What I tried that held
- **Drafts, in Chromium:** 280 random edits of the host's form and the editor, with 40 reloads, returns by Back and closed tabs among them. A draft whose place was written by someone else, or whose strip was deleted. A jump through history between two strips' editors, typing before the script had loaded, and Japanese input.
- **Things at the same time:** a panel taken out while it's being reworded, one replaced behind "Take out", and one that arrives behind "Delete" along with the host's own save. Nine tabs on one strip, and handing in while the server is down.
- **Claims:** renewing through a proxy's 429, 500, 502, 503, 504 and 521, and through a page of HTML in place of the reply. In simulation, a claim that runs out changes the open strip, shelf and editor.
- **Accounts:** two people on one browser, where neither the draft nor a withdrawn panel reaches the second. Joining with an invited address, inviting a member, a reset link used twice, double clicks in "People", and ADMIN_EMAIL set to a member's address.
- **Reading:** downloads whose titles have slashes, dots, control characters or HTML, Persian and joined emoji in the script, dark mode and high contrast.
- **Running it:** no SMTP, DATA_THERE with no data, and the 101st strip of a day. With 1,000 face-to-face strips of the largest cast, it restarts in under 0.1 s.

I couldn't try backups. `stet release` passes, but `--verify` and `stet deploy docker`, which writes out/backup, need tools that this copy of Stet lacks.
