# Notes

## Rules that always hold
- Between one panel and the next, at most one character moves or one object changes hands. In a
  face-to-face strip, an object changes hands only between two characters in the same place.
- A panel is accepted, or put back, just when the strip can still be finished under its own rule,
  counting any panel that someone else has just added. So a strip can always be finished.
- Doing a list's steps in order leads from one scene to the other within the strip's rule, and no
  shorter way exists.
- No object is ever in two places. In every panel each object has exactly one holder, and each
  character is in exactly one place.
- Only one writer holds a panel. Only they can write it, and it's credited to them. Nobody can take
  it over for 30 minutes from when it was claimed or last renewed, unless it's given back or freed.
- Nobody takes out a panel other than the one that they were asked about.
- Only the person who took a panel out can put it back, and meanwhile nobody else is sent its words.
  It comes back exactly as it was, in the same place, and credited to the same writer.
- Every written panel between the opening and the ending has a caption or a line of dialogue.
- Deleting a strip never destroys a panel in it that wasn't on the screen of whoever deleted it.
  One that has been taken out isn't in it.
- A strip's length, cast, opening and ending never change, nor whether it's face to face. Nor does
  how things stand in a written panel, for as long as it's there. Only its writer can change its words.
- A note in the writers' room is its author's, and is never edited.
- No member's name changes how any other text reads.
- No writer's words can pass for a line of their own in the script, on screen or in print.
- A line, a caption or a name in the cast is saved whole, or refused with the reason.

## Other rules

### Who may do what
- A visitor can only join or sign in. Anyone who is signed in can read every strip, host one, and
  claim an empty panel or leave a note in any.
- A writer can give back their claim, reword their panel, take it out, or remove their note.
- A strip's host can also change its title and premise, free anyone's claim, take out any panel
  between the first and the last, remove any note, and delete the strip along with its notes. They
  can't bar a writer, so invitations and staff are the remedy for abuse.
- Staff and admins can do all that a host can in every strip, and look after the accounts.
- Each account may add 100 strips and 1,000 notes a day. That starts over at midnight UTC, and
  deleting doesn't restore it.

### Strips
- A strip has 3 to 12 panels, 2 to 4 characters, 2 to 4 places and 1 to 3 objects. It's finished
  while every panel is written. The opening and the ending may be silent.
- A panel may change nothing. Any place is one move from any other, and a character who moves takes
  what they hold along, as one change.
- A host is asked before an idea replaces anything, or a character's lines are removed with them.
- "Face to face" is on in a fresh form and in the three ideas. The strip's page, its editor and its
  script say when it's on.
- A face-to-face gap needs the fewest changes that cross it, counting trips that neither end shows,
  and handovers to a third character who carries the object. Its list says that it's only one way,
  and the same two scenes always give the same list.
- A refusal says that the characters have to meet just when the whole panel or strip would have
  fitted without that rule. A face-to-face strip that's too short is told how many panels would do.

### Claims and the editor
- When a writer's time is up, they can still hand their panel in until someone takes it over. If they
  lose the claim they keep their draft, and can claim the panel again if it's free.
- Opening a panel's editor or changing anything in it renews the writer's claim at once, or within
  3 seconds if it has just been renewed. In an outage, the page tries until that gets through.
  Nothing that another writer does renews it.
- A writer starts from the scene of the panel before, with the fewest changes that make it fit.
  "Make it fit" goes back to that scene. "Do it now" and "Undo" are beside just the steps that can
  be done, or undone, in the writer's scene, and that leave that list one shorter.
- The editor keeps its verdict and "Hand it in" in view, and clear of the field being typed in.
  Where there's no room for both, the field comes first and they scroll with the form. That's in a
  window under 320 CSS pixels high, or 432 if it's under 640 wide, or 528 if it's under 320 wide.
  Nor do they rise above a phone's keyboard if that would leave no room to type.
- A field shows the whole of its line or caption, which wraps but takes no line breaks. In so short
  a window, an editor's field that would outgrow it scrolls instead.

### Taking out and putting back
- "Take out", "Free" and "Give back" act on what the page showed when the button was pressed, however
  long it had been open. They're refused if the place has another writer, scene or words by the time
  of the answer, or is empty. But giving back a claim that has already gone just does nothing.
- The question before taking a panel out says that it can be put back. Its place is then empty, and
  keeps only the last panel taken out of it, until one is handed in or put back there.
- The place offers "Put it back" to whoever took the panel out, while they're its writer, the host
  or staff, and no claim on it is running, not even their own. That takes one press and no claim,
  even if they hold another panel, and it ends a claim that has run out.
- Putting back is refused, with the reason, on a second press, from a screen that offered an earlier
  panel, or if an earlier build saved the panel with only invisible words. So is a panel that no
  longer fits, which is still offered, and can go back if the panel in its way is taken out.

### Text
- A panel has a caption and at most four lines, of up to 140 characters each, and blank lines are
  dropped. A name in the cast has up to 20, a title 60, a member's name 100, a premise 240 and a
  note 500. A character is a Unicode code point, so 🎂 is one.
- A field keeps all that's typed or pasted. While a line, a caption or a name in the cast is too
  long, the page gives its length and the limit, and the form can't be sent. The rest of the form
  still works, and outside the field that text trails off in "…". Any other text that's too long is
  refused with its limit when the form is sent.
- Text is blank if it has only spaces, control characters and others that aren't drawn. A title, a
  note or a name can't be blank.
- Two characters' names have to differ in more than spacing, invisible characters and case, as do
  two places' or two objects'. Case follows Unicode's default, which pairs `I` with `i` and not with
  `ı`. Letters of two alphabets differ, even if they look alike.
- Members' names needn't differ. Each is saved as it was typed, and shown in the direction of its
  first letter, without any control characters or direction marks.
- In the script, a typed line break becomes a space, and other control characters and direction
  marks are left out. On screen and in print, so are blanks typed at a line's start, only the
  panels' headings are bold, and the rest of a line that wraps is indented further than any line
  starts. The download has each line whole, with its blanks.
