# Notes

## Open questions
1. **Must two characters be in the same place for an object to change hands?** The brief doesn't
   say so, so they needn't be. It can be thrown, posted or stolen, and the writer explains how. So
   a key can get from the den to the Moon in one panel, with nobody moving.
2. **May nothing change between two panels?** "Only one" is read as "at most one", so a strip with
   room to spare can have a pause, or a detour that a later panel undoes.
3. **How long does a claim last?** The brief doesn't say. A writer who walks away mustn't stall the
   strip, so a claim is safe for 30 minutes after its writer last worked on it.
4. **May a host keep a writer out of a strip?** Not today. One writer can fill every panel, or renew
   a claim for ever, and can claim again as soon as the host frees it. Only staff can stop them, by
   disabling their account.
5. **Must members' names differ?** They needn't today. So someone can join under another writer's
   name, or as "Admin", and a strip's credits list two writers of the same name once.
6. **How much may one member add?** The brief sets no limit, but without one a single account can
   fill the server in seconds. So it's 100 strips and 1,000 notes a day. That's for each account,
   and anyone can open more unless joining is by invitation.

## Rules that always hold
- Between one panel and the next, at most one character moves or one object changes hands.
- A panel is accepted only if the gaps on both sides can still be bridged in the panels left,
  counting any that someone else has just added. So a strip can always be finished.
- No object is ever in two places. In every panel each object has exactly one holder, and each
  character is in exactly one place.
- Only one writer holds a panel. Nobody can take it over before their time is up, unless the host
  or staff free it. Their time is 30 minutes from when they claimed it or last renewed the claim.
- Only the writer who holds a panel can write it, and it's credited to them.
- Every written panel between the opening and the ending has a caption or a line of dialogue.
- Deleting a strip never destroys a panel that wasn't on the screen of whoever deleted it.
- A strip's length, cast, opening and ending never change. Nor does how things stand in a written
  panel, for as long as it's there. Only its writer can change its words.
- A note in the writers' room is its author's, and is never edited.

## Who may do what
- **A visitor** can only join or sign in.
- **Anyone who is signed in** can read every strip, host one, and claim an empty panel or leave a note in any.
- **A writer** can give back their claim, reword their panel, take it out again, or remove their note.
- **A strip's host** can also change its title and premise, free anyone's claim, take out any panel
  between the first and the last, remove any note, and delete the strip. They can write panels like anyone else.
- **Staff and admins** can do all that a host can in every strip, and look after the accounts.

## Other rules
- A strip has 3 to 12 panels, 2 to 4 characters, 2 to 4 places and 1 to 3 objects.
- A writer holds one panel of a strip at a time.
- When a claim's time is up, anyone may take the panel over. Until someone does, its writer can
  still hand it in.
- Opening a panel's editor or changing anything in it renews the writer's claim at once, or within
  3 seconds if it has just been renewed. In an outage, the page tries until that gets through.
  Nothing that another writer does renews it.
- The opening and the ending may be silent.
- A panel has at most four lines, of up to 140 characters each. Blank lines are dropped.
- Text is blank if it has only spaces, control characters and others that aren't drawn. A title, a
  note or a name can't be blank, but one that an earlier build saved stays.
- Two characters can't have the same name, whatever its case, spacing or invisible characters. Nor
  can two places, or two objects. Letters of two alphabets differ, even if they look alike.
- A host is asked before an idea replaces anything, or a character's lines are removed with them.
- In the script, a line break in what someone typed becomes a space, and other control characters
  and direction marks are left out.
- A day's allowance of strips and notes starts over at midnight UTC, and deleting doesn't restore it.
- A character who moves takes what they hold along, as one change.
- A writer starts from the scene of the panel before, with the fewest changes that make it fit.
- A writer who loses their claim keeps their draft, and can claim the panel again if it's free.
- A strip is finished while every panel is written. Taking one out makes it unfinished again.
- Deleting a strip deletes its panels and its notes, for everyone.
