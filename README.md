# Who Knows What Yet

A terminal browser for a story world that several authors share. It shows which secrets each
character could know at any scene, traces how the news reached them, and lists the uses that have
no source.

    stet build
    tmp/main sample/*.story

In the sample, press `c`, type `ysolde` and Enter, then End, Enter and Enter. That follows the
queen's secret back to the midwife who witnessed it. Then press `u`, and `c` and Enter for everyone,
to see the authors' four slips.

| Key | What it does |
|-|-|
| Up, Down, Page Up, Page Down, Home, End | Move through a list |
| Enter | Open a scene, trace a fact, or go to the scene of a link in a chain |
| Esc or Backspace | Go back |
| `c` | Filter to a character. In an open scene, see what anyone knows by then, even if absent |
| `a` | With a filter, list all the scenes, or just that character's |
| Left, Right | In an open scene, switch among the people in it |
| Tab | In an open scene, switch between what's known and what happens |
| `u` | List the uses with no source, and why each has none |
| `r` | Read the files again |
| `q` | Quit |

## Story files
Give it any number of UTF-8 files, in any order. It never changes them, and one that's named twice
is read once. Indenting is optional, and a line that begins with `#` is a comment.

    book The Salt Crown
    fact heir, Pip is the drowned queen's son

    scene 412-03-14 21:00, The midwife's confession
      present Oda, Maren, Old Tam
      witnessed heir by Oda
      told heir by Oda, to Maren
      leaves Oda
      enters Pip
      sent heir by Maren, to Corvin, arrives 412-04-02
      used heir by Old Tam

| Line | What it means |
|-|-|
| `book TITLE` | The scenes below are from this book. Until then, the file's name stands in |
| `fact LABEL, STATEMENT` | A secret, and the one word by which scenes in any file refer to it |
| `scene DATE, TITLE` | Begins a scene. The lines in it happen in the order written |
| `present NAME, NAME` | Who is in the room at the start, if anyone. One such line, before anything happens |
| `enters NAME, NAME` | They come into the room, for the first time or again |
| `leaves NAME, NAME` | They go out, and keep what they've learned |
| `witnessed FACT` | Everyone in the room learns it at first hand. Add `by NAME, NAME` if only some do |
| `told FACT by NAME` | Said aloud, so everyone in the room hears it |
| `told FACT by NAME, to NAME, NAME` | A whisper, which only those named hear |
| `sent FACT by NAME, to NAME, arrives DATE` | A letter. For a lost one, end with `never arrives` |
| `sent FACT by NAME, to NAME, takes N days` | A letter that arrives 1 to 99 days after this scene. `day` will do too |
| `used FACT by NAME` | They allude to it or act on it, and nobody learns it from that |

Anyone who is in the room at any point is in the scene, and latecomers are listed as entering later.
"What happens" says MISSED beside each telling or witnessing that the chosen character was out of
the room for, or that was whispered to others. A use with no source is explained by the first such
line that would have given it one. A witnessing with `by` is never missed, and nor is a letter.

If a `scene` line is deleted or commented out, the lines below it fall into the scene above, and
their `present` is refused. **The loss can still go unnoticed** if the lost scene has no `present`
line, as when it begins with `enters`, or if the scene above has no `present` line and no events.
So to cut a scene, cut all of its lines.

A date is `YEAR-MONTH-DAY` in your own calendar, so `396-13-40` and `-20-1-1` are fine, and may be
followed by a 24-hour time. **News passes from one scene to another only if the dates show which
came first.** So for two scenes on one day, or a scene and a letter's arrival, give both a time. A
scene with no time is taken to be over by the time that any letter from it arrives. The time goes
before the comma, so `scene 412-03-10, 21:00, Night` is refused. Only a scene that has a time may
have a title that begins with one.

A letter that `takes` days moves with its scene, and arrives with no time of day. For an hour, or
for the same day, write `arrives`. **Nothing says how long your months are,** so only the days that
the files show are counted. Five days after `412-03-28` is `412-03-33` if a scene or an `arrives` has
that day of the month or a later one. Otherwise it's shown as "5 days after 412-03-28", and the month
may end with the last day that's written for it. If that's the 30th, the letter is in time from
`412-04-04` on. A use before then is listed, though it may be fine, and `arrives` settles it. Where
the files show few days, that can go on for years. And a mistyped date in any scene, such as
`412-03-41`, lengthens its month, which can hide a slip.

In a name, curled apostrophes and look-alike hyphens count as the plain ones, so `T’Kal` is `T'Kal`.
A comment needs a line of its own, so `present Bo # hiding` is refused, though `Guard #2` is a name.
Two names that differ only in case are refused, and so are two labels with the same statement.
Case goes by Unicode's usual rules, which don't pair Turkish `ı` with `I`, or `i` with `İ`.

Invisible characters are ignored, but for a joiner or the like inside or at the end of a word, which
some scripts need. Two names, or two labels' statements, that differ only in those are refused. To
mend one, type it again in both places.

**Characters and the calendar aren't declared.** So any other misspelling makes a new character, as
does a note such as `Bo (hiding)` or `Bo #1 suspect`, and a swapped day and month passes. The
picker's list of names, at `c`, is the place to check the cast.

## What's proved
These hold for every answer, on any scenes. src/rules.stet says what their words mean.

**Who knows what**
- A chain that's found ends at a witness. Each teller in it learned the fact before passing it on,
  and each letter in it arrived before it was relied on. Nobody is in it twice, and everyone in it
  knows the fact by the scene that it's traced from.
- If any such chain exists, one is found. Whether one exists depends on the story's dates and the
  order of lines within a scene, and not on the order of the books.
- Except by letter, nobody learns a fact while they're out of the room, or from a whisper that
  doesn't name them. Whoever hears a teller who has a source knows the fact for the rest of that
  scene, and in every scene that the dates show to be later.
- A letter that takes days is in time for a scene exactly if its last day would be over by then,
  even with every month and year as short as the files allow. So it's never early, provided that
  every date in the files is a real one, and your calendar skips no number but 0. It may be counted
  as late when it isn't, even years on.
- At every step, a chain follows the news from a witness that arrived first. Nothing in it is dated
  after the scene that it's traced from.
- If someone knows a fact in a scene, a letter sent in that scene never becomes their source for it.
  If the scene has a time, nor does any other letter that arrives too late for it.
- A scene lists exactly the facts that its character has a chain for on entering, each once, with
  the latest news at the top. The source that it gives for a fact is where that fact's chain begins.
- Telling, sending or using a fact is marked as having no source exactly when it has no chain.
- Each reason given for a missing source is true of the event that it cites. "Never learns it" is
  only said if no news of it from a witness ever reaches that person, and none from anyone may have
  reached them in time.
- The missed line that's given for a missing source is the first in the timeline that had a source
  and came in time. If there's such a line, one is given.

For "first" and "latest", an arrival that isn't known exactly counts as the latest that it could be.
So a chain may pass over news that really came sooner, such as a letter shown as "5 days after
412-03-28". The order of two such letters is only proved if a written date falls between them.

**The lists and pages,** after any keys, changes of filter and reloads
- The timeline holds exactly the scenes that pass the filter, in date order. The list of uses holds
  exactly those with no source that pass it, in the timeline's order, and each scene's count agrees
  with that list. The explanation below it is for the selected use.
- A scene is a character's exactly if they're present at its start or enter it. An open scene marks
  exactly the lines that its character missed, and none if they're never in it.
- Every open page holds the answers above for the person, scene and fact that it names, in the
  world that was loaded last.

These proofs stop at what the lists and pages hold. Drawing them, their wording, and what each key
does are only tested.

**The files**
- If the files load, each line was blank, a comment, or began with one of the ten words above.
  Each scene and each event is in the world, under its file and line.
- Whoever is named as witnessing, telling, sending, using or being whispered to is in the room then.
- No world has two facts with the same statement, whatever order its files are given in. That
  statements count as the same if they differ only in case, apostrophes or hyphens is only tested.
- No two names in a world's cast, and no two of its statements, differ only in invisible characters.
  That the cast has everyone in the scenes is only tested. So is refusing two that also differ in
  case, in their marks, or in whether an accent is joined to its letter.
- A reload only reads what it has just found to be a plain file.

The rest of reading is only tested:
- That every file you name is read, just once, and that a good one is accepted.
- How a file is split into lines, and how spaces and invisible characters are tidied.
- The names, dates and numbers of days that are read from a line.
- What `book`, `fact` and `present` do, and which scene an event is put in.
- That a second `present`, or a time after a scene's comma, is refused.
- Which line a mistake names.

## What's tested
Also only tested: the order of scenes whose dates tie, which other near misses are chosen and in
what order, whether an arrival is shown as a date, the order of a scene's people, the character
picker, and the terminal. It isn't proved that the program never panics.
- A slow model checks the timeline, every fact list and chain, and the reasons, on random worlds
  that span years, months and minutes, where people come, go and whisper, and letters take days. It
  checks the cast too. Wherever a name is written, or typed in the picker, it has any of the
  apostrophes and hyphens.
- Days are counted in made-up calendars with uneven months, and compared with the true arrivals.
- Tours of those worlds by keys compare the screens with the model, through filters and reloads.
- Those worlds are written with odd spaces, line breaks and invisible characters, and read back. A
  bad line has to be named wherever it's put, and adding or dropping a word has to show. A note
  after any name has to be refused, and so does the loss of a `scene` line, but for the cases above.
- Invisible characters are put at every place in a name and in a statement.
- For each kind of news that the dates leave in doubt, following the advice has to mend the use.
- Random facts, in any case and with any marks, have to load unless two clash, and then the first
  clash has to be named.
- A script drives the built program through 100,000 scenes, and through as many facts, names,
  entrances, exits, letters that take days and repeats of news that comes too late. It also tries to
  reload from pipes.

Checked at each load: no letter arrives before it's sent, every fact is stated, nobody enters while
in the room or leaves while out of it, nobody whispers to themselves, an empty room witnesses
nothing, and each `#` in a name has a digit after it.
