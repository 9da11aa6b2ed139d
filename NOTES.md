# Notes

## Open questions
**Is a letter that arrives at the very minute of a scene surely too late for it, or in doubt?** It
informs nobody in that scene either way. With a source, it has always been explained by "the dates
don't show that it came first". So with no source it's taken to be in doubt too, and the editor isn't
told "never learns it".

## Rules that must always hold
1. Knowledge follows the order of events in the story, whatever order the books came out in.
2. Nobody passes on a fact before learning it.
3. A letter informs no one until it arrives.
4. Every chain shown ends at a witness.
5. If the dates show that the news reached someone in time, they're shown as knowing it.
6. The list of uses with no source has every such use, and nothing else.
7. No line of a story is skipped in silence. If one can't be understood, I'm told which.
8. Whichever apostrophes and hyphens an author types in a name, of those below, the cast, what each
   person knows, the chains and the list of uses are the same.
9. A `#` with no digit after it is never part of a name.
10. No world that loads has two secrets with the same statement, whatever order its files are in.
11. Nobody learns anything from what's said or seen while they're out of the room, or from a whisper
    that doesn't name them.
12. Whoever hears a teller who has a source knows the fact from the next line on.
13. A file with no entrances, exits or whispers gives the answers that it gave before there were any,
    except where another rule here refuses it, or reads or explains it differently.
14. A letter's days are counted from the scene that sends it, so changing that scene's date is all it
    takes to move the letter.
15. Files don't declare the lengths of months. A letter that takes days is in time only if it would
    be however long the months and years are.
16. I'm never told that someone never learns a secret if news of it may have reached them in time,
    whoever it came from.
17. No world has two characters, or two secrets, that differ only in invisible characters.

## Other rules
- Nothing passes between two things that the dates can't put in order, such as two scenes on one day
  with no times. So a use that's fine may be listed, but a guess never hides one that isn't.
- Hearing a fact from a teller who has no source isn't knowing it. So one slip by an author also
  lists each use that depends on it.
- Telling, whispering or sending a fact counts as a use, even if nobody hears or the letter is lost.
- A scene takes no time, whoever comes and goes. A letter that arrives at the very minute of a scene
  is too late for it, even for a latecomer, and so is one that's sent in that scene.
- In counting a letter's days, a month is taken to have at least the highest day that any scene or
  `arrives` gives it in that year, and a year at least its highest month. Each one in between has at
  least a day. A day, month or year numbered 0 is only counted if a date has it. So a date in another
  file can give a use its source.
- Such a letter's arrival is shown as a date if its own month is shown to have that day, and otherwise
  as "5 days after 412-03-28". Against other news, it counts as the latest that it could be.
- If it may not have come by a scene in a later month, the explanation says that the dates don't show
  how long the months are, and suggests `arrives`.
- Anyone who is in the room at any point is in the scene. Those who weren't there at the start are
  listed last, in order of first entrance, as entering later. Someone who only returns isn't.
- What someone knows on entering is what they knew before the scene, even if they return to it.
- Someone in a scene misses a telling, or a witnessing with no `by`, if it doesn't reach them and
  they aren't its teller. That's marked even if they knew the fact, or the teller had no source.
- Nobody forgets a fact. Someone who learns one twice is traced to the news that arrived first, and
  a date with no time counts for that as the latest that it could be. In a tie, a letter is last.
- A use with no source is explained by the first near miss of each kind. Adding times is only
  suggested for news from another scene, since they can't hurry a letter that's sent in this one.
  For a letter that takes days, the advice is to write `arrives` for it as well.
- A telling, whisper or letter with no source is a near miss if it came in time. If none surely did,
  the first that may have is given, with "and the dates don't show that it came first". That takes in
  a letter whose days may not have passed. One that surely came too late isn't mentioned.
- A use is also explained by the first line in the timeline where that person missed the fact. That
  has to be a witnessing or a telling with a source, and earlier in the scene or in one that the dates
  put before it. A whisper is given as a whisper, even if they were out of the room too.
- The timeline puts a scene with no time first in its day, and settles ties by book, file and line.
  That order passes on no knowledge.
- Characters and the calendar aren't declared. Two names that differ only in case, once their marks
  are plain, are refused as a slip, and a name can't have a comma.
- In a name, ’ ‘ and ʼ count as the plain apostrophe, and U+2010, U+2011 and the en dash as the
  plain hyphen. It's shown with the plain marks, in messages too, and the picker takes any of them.
  Leaving a mark out makes another name. Labels, titles and statements keep theirs.
- A name with a `#` is refused on any line, unless a digit of any script comes straight after each
  one. The message quotes the name, and says that a comment needs a line of its own.
- Characters that can't be seen, such as soft hyphens and zero-width spaces, are ignored. One that
  modifies the letter before it, such as a joiner, counts as spelling, but none counts at the start
  of a word. A word starts a line, or follows a space or a comma.
- A name that then differs from another only in invisible characters is refused on any line. The
  message gives where the other was first written, and says that an invisible character is the
  difference. If the case differs too, it's reported as for case. The picker ignores them all.
- A fact may be stated again in the same words. One label with two statements is refused.
- Two labels with one statement are refused, and never merged, even if no scene refers to them. For
  this, statements are the same if they differ only in case, in the marks above or in invisible
  characters. The mistake is at the line that's read second, and gives both labels and where the
  other was first stated.
- Whoever witnesses, tells, sends, uses, is whispered to or leaves has to be in the room, and whoever
  enters has to be out of it. If they've left in that scene, the message gives the line where they
  last did. A letter's recipient may be anywhere.
- A scene with no time is refused if its title is a time up to the first space or comma. The message
  shows the line with that time in its place. What no date could have, such as `24:00`, isn't a time.
- A second `present` line in a scene is refused. The message gives the first one's line, and says
  that a `scene` line may be missing, or else to put the names on one line. If anything has happened
  in between, it also suggests `enters`.
- Nobody whispers to themselves, and an empty room witnesses nothing. A name that's repeated in a
  line counts once.
- The first mistake in the files stops the load, with its file and line, and exit code 1. If that
  happens at a reload, the old world stays on the screen with the message. A fact that no file
  states is only reported once there's no other mistake.
- The filter also narrows the list of uses with no source, and the timeline's counts. The count in
  the title bar is always for the whole world.
- A story may come from a pipe, but then a reload is refused.
- A reload closes any open pages. It keeps the filter, unless that character has gone. The selection
  keeps its position in the timeline, so it's on another scene if one was added or cut above it.
