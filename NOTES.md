# Notes

## Open questions
- **What if the dates can't say which of two things came first?** Two scenes may share a day and
  have no times, or a letter may arrive on the day of a scene. SPEC.md is silent. The program doesn't
  guess: nothing passes between them until times put them in order. So it may list a use that is
  fine, but a guess never hides one that isn't.
- **Does a listener know a fact if the teller had no source for it?** No, since every chain has to
  end at a witness. So one slip by an author also lists each use that depends on it.
- **Should characters and the calendar be declared?** Today they aren't, so `O'Neil` and `O’Neil`
  are two people, `present Bo # hiding` makes a third, and a swapped day and month passes. Declaring
  them would catch those, and would need more lines in every world.

## Rules that must always hold
1. Knowledge follows the order of events in the story, whatever order the books came out in.
2. Nobody passes on a fact before learning it.
3. A letter informs no one until it arrives.
4. Every chain shown ends at a witness.
5. If the dates show that the news reached someone in time, they're shown as knowing it.
6. The list of uses with no source has every such use, and nothing else.
7. No line of a story is skipped in silence. If one can't be understood, I'm told which.
8. Whichever apostrophes and hyphens an author types in a name, of those below, the cast, what each
   person knows, the chains and the list of uses are the same.
9. A note after a name never silently becomes part of a character.
10. No world that loads has two secrets with the same statement, whatever order its files are in.

## Other rules
- Telling a fact or sending it counts as a use, even if the letter is lost.
- A scene takes no time, and nobody enters or leaves during one. A letter that arrives at the very
  minute of a scene is too late for it, and so is one that's sent in that scene.
- Nobody forgets a fact. Someone who learns one twice is traced to the news that arrived first, and
  a date with no time counts for that as the latest that it could be. In a tie, a letter is last.
- A use with no source is explained by the first near miss of each kind. Adding times is only
  suggested for news from another scene, since they can't hurry a letter that's sent in this one.
- The timeline puts a scene with no time first in its day, and settles ties by book, file and line.
  That order passes on no knowledge.
- A character needs no declaration. Two names that differ only in case are refused as a slip, and
  a name can't have a comma.
- In a name, ’ ‘ and ʼ count as the plain apostrophe, and U+2010, U+2011 and the en dash as the
  plain hyphen. It's shown with the plain marks, in messages too, and the picker takes any of them.
  Leaving a mark out makes another name. Labels, titles and statements keep theirs.
- A name with a `#` is refused on any line, unless a digit of any script comes straight after each
  one. The message quotes the name, and says that a comment needs a line of its own.
- Characters that can't be seen, such as soft hyphens and zero-width spaces, are ignored. One that
  modifies the letter before it, such as a joiner, counts as spelling.
- A fact may be stated again in the same words. One label with two statements is refused.
- Two labels with one statement are refused, and never merged, even if no scene refers to them. For
  this, statements are the same if they differ only in case or in the marks above. The mistake is at
  the line that's read second, and gives both labels and where the other was first stated.
- Whoever witnesses, tells, sends or uses a fact has to be present. A letter's recipient needn't be.
- The first mistake in the files stops the load, with its file and line, and exit code 1. If that
  happens at a reload, the old world stays on the screen with the message. A fact that no file
  states is only reported once there's no other mistake.
- The filter also narrows the list of uses with no source, and the timeline's counts. The count in
  the title bar is always for the whole world.
- A story may come from a pipe, but then a reload is refused.
- A reload closes any open pages. It keeps the filter, unless that character has gone. The selection
  keeps its position in the timeline, so it's on another scene if one was added or cut above it.
