# Notes

## Open questions
None.

## Rules that always hold
- Between one panel and the next, at most one character moves or one object changes hands.
- In a face-to-face strip, no object ever changes hands from one panel to the next unless both
  characters are in the same place.
- A panel is accepted just when the strip can still be finished under its own rule, counting any
  panel that someone else has just added. That goes for one that's put back too. So a strip can
  always be finished.
- Doing a face-to-face list's steps in order leads from one scene to the other within the rule, and
  no shorter way exists.
- No object is ever in two places. In every panel each object has exactly one holder, and each
  character is in exactly one place.
- Only one writer holds a panel. Nobody can take it over before their time is up, unless the host
  or staff free it. Their time is 30 minutes from when they claimed it or last renewed the claim.
- Only the writer who holds a panel can write it, and it's credited to them. Putting one back
  isn't writing.
- Nobody takes out a panel other than the one that they were asked about.
- A panel that's put back is exactly the one that was taken out, in the same place, and credited to
  the same writer.
- Only the person who took a panel out can put it back, and meanwhile nobody else is sent its words.
- Every written panel between the opening and the ending has a caption or a line of dialogue.
- Deleting a strip never destroys a panel in it that wasn't on the screen of whoever deleted it.
  One that has been taken out isn't in it.
- A strip's length, cast, opening and ending never change, nor whether it's face to face. Nor does
  how things stand in a written panel, for as long as it's there. Only its writer can change its words.
- A note in the writers' room is its author's, and is never edited.
- No member's name changes how any other text reads.
- No writer's words can pass for a line of their own in the script, on screen or in print.
- A line, a caption or a name in the cast is saved whole, or refused with the reason.

## Who may do what
- **A visitor** can only join or sign in.
- **Anyone who is signed in** can read every strip, host one, and claim an empty panel or leave a note in any.
- **A writer** can give back their claim, reword their panel, take it out again, or remove their note.
- **A strip's host** can also change its title and premise, free anyone's claim, take out any panel
  between the first and the last, remove any note, and delete the strip. They can write panels like anyone else.
- **Staff and admins** can do all that a host can in every strip, and look after the accounts.
- **Whoever took a panel out** can put it back, while they're its writer, the host or staff.

## Putting a panel back
- Its place on the strip's page offers "Put it back" to the person who may, and one press restores
  its scene and the words that it last had. That needs no claim, and they may hold another panel.
- Until then the place is empty, and anyone can claim it. While anyone holds it, even the person who
  took the panel out, the offer is hidden and the server refuses. It returns when that claim is
  given back, is freed or runs out. Putting the panel back ends a claim that has run out.
- A place keeps only the last panel taken out of it. That's forgotten when it's put back, when
  another is handed in there, or when the strip is deleted. Earlier builds kept none.
- A refusal says why, and changes nothing. A second press is refused, and so is one from a screen
  that offered an earlier panel than the one that's kept now.
- A panel that no longer fits, because others were written while it was out, is refused with the
  reason. It's still kept and offered, and can go back if the panel in its way is taken out.
- A panel that an earlier build saved with only invisible words is refused, since a panel needs words.
- The question before taking a panel out says that it can be put back.

## Face to face
- A host chooses it when starting a strip. It's on in a fresh form and in the three ideas, and off
  in every strip that was saved before there was a choice. The strip's page, its editor and its
  script say when it's on.
- Without it, an object can change hands between two places with nobody moving.
- A gap needs the fewest changes that cross it under the rule. That counts trips that neither end
  shows, and handovers to a third character who carries the object.
- A list shows one shortest way, in an order in which it could happen, and says that it's only one.
  The same two scenes always give the same list.
- A refusal says that the characters have to meet just when the whole panel or strip would have
  fitted without the rule. A strip that's too short is told how many panels would do.
- "Do it now" and "Undo" are beside just the steps that can be done, or undone, in the writer's
  scene, and that leave that list one shorter.

## Other rules
- A strip has 3 to 12 panels, 2 to 4 characters, 2 to 4 places and 1 to 3 objects.
- A panel may change nothing, and any place is one move from any other.
- A writer holds one panel of a strip at a time.
- When a claim's time is up, anyone may take the panel over. Until someone does, its writer can
  still hand it in.
- Opening a panel's editor or changing anything in it renews the writer's claim at once, or within
  3 seconds if it has just been renewed. In an outage, the page tries until that gets through.
  Nothing that another writer does renews it.
- The opening and the ending may be silent.
- A panel has a caption and at most four lines, of up to 140 characters each. Blank lines are dropped.
  A name in the cast has up to 20. A character is a Unicode code point, so 🎂 is one.
- A field keeps all that's typed or pasted. While that's too long, the page gives its length and the
  limit, and the form can't be sent. The rest of the form still works, and outside the field that
  text trails off in "…".
- Text is blank if it has only spaces, control characters and others that aren't drawn. A title, a
  note or a name can't be blank, but one that an earlier build saved stays.
- Two characters can't have the same name, whatever its case, spacing or invisible characters. Nor
  can two places, or two objects. Letters of two alphabets differ, even if they look alike.
- A member's name is saved as it was typed. It's shown in the direction of its first letter, and
  without any control characters or direction marks.
- A host is asked before an idea replaces anything, or a character's lines are removed with them.
- In the script, a line break in what someone typed becomes a space, and other control characters
  and direction marks are left out.
- On screen and in print, the rest of a script's line that wraps is indented further than any line
  starts. Blanks typed at a line's start are left out, and only the panels' headings are bold. The
  download has each line whole, with its blanks.
- Each account may add 100 strips and 1,000 notes a day. That starts over at midnight UTC, and
  deleting doesn't restore it.
- A host can't bar a writer, and members' names needn't differ. Invitations and staff are the remedy
  for abuse.
- A character who moves takes what they hold along, as one change.
- A writer starts from the scene of the panel before, with the fewest changes that make it fit,
  counted under the strip's rule. "Make it fit" goes back to that scene.
- The editor keeps its verdict and "Hand it in" in view, and clear of the field being typed in.
  Where there's no room for both, the field comes first and they scroll with the form. That's in a
  window under 320 CSS pixels high, or 432 if it's under 640 wide, or 528 if it's under 320 wide.
  Nor do they rise above a phone's keyboard if that would leave no room to type.
- A field shows the whole of its line or caption, which wraps but takes no line breaks. In so short
  a window, an editor's field that would outgrow it scrolls instead.
- A writer who loses their claim keeps their draft, and can claim the panel again if it's free.
- "Take out", "Free" and "Give back" act on what the page showed when the button was pressed, however
  long it had been open. They're refused if the place has another writer, scene or words by the time
  of the answer, or is empty. But giving back a claim that has already gone just does nothing.
- A strip is finished while every panel is written. Taking one out makes it unfinished again.
- Deleting a strip deletes its panels, those taken out of it and its notes, for everyone.
