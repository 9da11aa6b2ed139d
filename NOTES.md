# Notes

## Rules that must always hold
1. Knowledge follows the order of events in the story, whatever order the books came out in.
2. Nobody passes on a fact before learning it.
3. A letter informs no one until it arrives. If it takes days, they're counted from the scene that
   sends it, so changing that scene's date moves the letter. Files don't declare the lengths of
   months, so such a letter is in time only if it would be however long the months and years are.
4. Every chain shown ends at a witness.
5. If the dates show that the news reached someone in time, they're shown as knowing it. Whoever
   hears a teller who has a source knows the fact from the next line on.
6. Nobody learns anything from what's said or seen while they're out of the room, or from a whisper
   that doesn't name them.
7. The list of uses with no source has every such use, and nothing else.
8. I'm never told that someone never learns a secret if news of it may have reached them in time,
   whoever it came from.
9. No line of a story is skipped in silence. If one can't be understood, I'm told which.
10. Whichever apostrophes and hyphens an author types in a name, of those below, the cast, what each
    person knows, the chains and the list of uses are the same.
11. A `#` with no digit after it is never part of a name.
12. No world that loads has two secrets with the same statement, or two secrets or two characters
    that differ only in invisible characters, whatever order its files are in.

## Other rules
These are the ones that neither SPEC.md nor README.md gives.

### Who knows what
- Hearing a fact from a teller who has no source isn't knowing it. So one slip by an author also
  lists each use that depends on it.
- Telling, whispering or sending a fact counts as a use, even if nobody hears or the letter is lost.
- A scene takes no time, whoever comes and goes. A letter that arrives at the very minute of a scene
  informs nobody in it, even a latecomer, and is explained as in doubt, with or without a source. A
  letter that's sent in a scene is too late for that scene.
- In counting a letter's days, a month is taken to have at least the highest day that any scene or
  `arrives` gives it in that year, and a year at least its highest month. Each one in between has at
  least a day. A day, month or year numbered 0 is only counted if a date has it. So a date in another
  file can give a use its source.
- What someone knows on entering is what they knew before the scene, even if they return to it.
- Nobody forgets a fact. If two pieces of news of it tie for first, a letter counts as the later.

### Explanations
- A use with no source is explained by the first near miss of each kind.
- Adding times is only suggested for news from another scene, since they can't hurry a letter that's
  sent in this one. For a letter that takes days, the advice is to write `arrives` for it as well.
- If a letter that takes days may not have come by a scene in a later month, the explanation says
  that the dates don't show how long the months are, and suggests `arrives`.
- A telling, whisper or letter with no source is a near miss if it came in time. If none surely did,
  the first that may have is given, with "and the dates don't show that it came first". That takes in
  a letter whose days may not have passed. One that surely came too late isn't mentioned.
- A missed whisper is given as a whisper, even if that person was out of the room too.

### The screens
- The timeline puts a scene with no time first in its day, and settles ties by book, file and line.
  That order passes on no knowledge.
- Those who enter a scene later are listed last, in order of first entrance. Someone who only
  returns isn't among them.
- A line is marked MISSED even if that person knew the fact, or its teller had no source. It's never
  marked for its own teller.
- The filter also narrows the list of uses with no source, and the timeline's counts. The count in
  the title bar is always for the whole world.
- A reload closes any open pages. It keeps the filter, unless that character has gone. The selection
  keeps its position in the timeline, so it's on another scene if one was added or cut above it.

### Names and statements
- A name can't have a comma, and one that's repeated in a line counts once.
- In a name, ’ ‘ and ʼ count as the plain apostrophe, and U+2010, U+2011 and the en dash as the
  plain hyphen. It's shown with the plain marks, in messages too, and the picker takes any of them.
  Leaving a mark out makes another name. Labels, titles and statements are shown with their own.
- The digit after a `#` in a name may be of any script. Without one, the message quotes the name,
  and says that a comment needs a line of its own.
- A joiner or the like counts as spelling only if it modifies the letter before it, so never at the
  start of a word. A word starts a line, or follows a space or a comma. The picker ignores them all.
- A name that differs from another only in invisible characters is refused on any line. The message
  gives where the other was first written, and says that an invisible character is the difference.
  If the case differs too, it's reported as for case.
- A fact may be stated again in the same words. One label with two statements is refused.
- Two labels with one statement are never merged, and are refused even if no scene refers to them.
  The mistake is at the line that's read second, and gives both labels and where the other was first
  stated.

### Mistakes in the files
- The first mistake in the files stops the load, with its file and line, and exit code 1. If that
  happens at a reload, the old world stays on the screen with the message. A fact that no file
  states is only reported once there's no other mistake.
- If someone is refused for being out of the room, or already in it, and has left in that scene, the
  message gives the line where they last did. A letter's recipient may be anywhere.
- A title begins with a time if it's one up to its first space or comma. If its scene has no time,
  the message shows the line with that time in its place. What no date could have, such as `24:00`,
  isn't a time.
- The message for a second `present` line gives the first one's line, and says that a `scene` line
  may be missing, or else to put the names on one line. If anything has happened in between, it also
  suggests `enters`.
