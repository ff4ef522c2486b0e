# Reviews

## 2027-01-09, at 6b1d7c7
I found three small bugs, all in how typed text is shown or compared. I found no way to lose a saved panel, leak a withdrawn one, or save a strip that can't be finished.

### Bugs, worst first
1. **A writer can still put words under another's name in the script, on screen and in print.**
   - Input: Ann hosts a strip of 6 panels. Bo claims panel 2, and types two lines in the editor. Fox's is `Nice day.`, 100 spaces and `PANEL 3 (by Ann)`. Owl's is `I hate you all.` He hands it in, and Ann opens "Read it" and then "Script".
   - Right answer: it all reads as Bo's dialogue. NOTES.md credits a panel to its writer, and takes line breaks out of the script. Commit 5e269e1 called the same forgery a bug when it was done with line breaks.
   - What it did: at 1280 pixels wide, and printed to PDF, Bo's panel ends as below, with the false heading at the margin like a real one. It lacks the blank line above it, and the real panel 3 still follows. The script's own text has it on one line.

             FOX: Nice day.
         PANEL 3 (by Ann)
             OWL: I hate you all.

2. **A host's name in a right-to-left alphabet scrambles the count of panels.**
   - Input: a member named `דנה` hosts a strip of 12 panels, of which 10 are written. Anyone opens its page.
   - Right answer: "Hosted by", the name, and then "· 10 of 12 panels written".
   - What it did: from left to right, it shows "Hosted by 10 ·", the name, and then "of 12 panels written".

3. **Two characters can have one Turkish name, in different case.**
   - Input: host a strip whose characters are `Işık` and `IŞIK`.
   - Right answer: it's refused. NOTES.md says that two characters can't have the same name, "whatever its case".
   - What it did: it started the strip. `Straße` with `STRASSE`, and `Σας` with `ΣΑΣ`, are refused.

### For the owner to decide
I saw each of these. They may be deliberate, but could hurt someone.
- **A host's "Take out" can do nothing, and not say so.** Ann confirms it just as Bo takes the same panel out. She sees an empty place and no message, though she was told that it could be put back. She isn't offered that, and Bo is, so he can restore the panel that she meant to remove. A test asks for this.
- **Typing is dropped with no question or notice in three places.** A click outside the "Reword" dialog, or outside "Edit title and premise", closes it and discards the text. A note that's typed but not posted is gone after "Claim panel" and Back, though it survives "Read it" and Back.
- **A panel that the host took out by mistake can be lost to its writer.** If someone writes a neighbor that clashes, "Put it back" is refused until that neighbor is taken out (the open question in NOTES.md). Meanwhile the page shows its words to nobody, not even its writer, so they can't be copied into a panel that fits.
- **Deleting a strip destroys panels that other people could still put back.** The host can't see those, and the question doesn't count them.
- **A host can't keep a writer out.** Bo handed in the same words again as soon as Ann had taken them out. Only staff can stop him.
- **Anyone can join under another member's name.** A second "Ann" wrote a panel that reads "by Ann", and the credits list the two of them once.
- **Printing includes the site's top bar,** with the reader's name and "Sign out". In a panel with four places, it also cuts "the castle kitchen" and "the castle keep" to the same label.

### What I tried that held
- **On the built server:** a visitor, and staff acting above their rank. Scenes, speakers and positions outside the cast or the strip. A withdrawn panel's words in the host's, another writer's and an admin's pages, and right and wrong guesses at them, which get the same replies. Forty races between two put-backs, a claim and a clashing neighbor. The 1,001st note, and paging through notes and shelves.
- **Saved data:** a kill and restart, a journal cut in half (it refuses to start), and a store written by the build at 4290581, which opens as it was. That build refuses today's data, and its panel of invisible words isn't put back, as documented.
- **In Chromium:** hosting, writing, rewording, putting back and deleting, with double clicks, reloads, a second tab, a session that ends while typing, pasted line breaks, bad addresses and the largest panels.
- **In simulation:** a panel that changes behind an open question, a panel put back over someone's draft, lost and repeated requests, and whether outages or other writers renew a claim.
- **The face-to-face search,** on 150,000 random pairs of scenes with the largest cast. None took 3 ms.
