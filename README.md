# Who Knows What Yet

When several authors write in one story world, their characters keep mentioning things that they
haven't learned yet. This program helps a continuity editor to find those slips. She writes down who
witnesses, tells, sends or uses each secret in each scene, and browses the result in a terminal. It
shows which secrets a character could know at any scene, traces how the news reached them, and lists
the uses that have no source.

## Finding a slip
Save this story as `letter.story`. In it, Corvin speaks of a secret while the letter that would tell
him is still on the road.

```
fact heir, Pip is the queen's son

scene 412-03-10, The desk
  present Maren
  witnessed heir
  sent heir by Maren, to Corvin, arrives 412-03-20

scene 412-03-14, The gate
  present Corvin
  used heir by Corvin
```

Build the program, and start it on that file.

    stet build
    tmp/main letter.story

It opens on the timeline, and its title bar says "1 use with no source". Press `u` to see the slip,
with where it's written and why it has no source.

```
412-03-14        Corvin uses: Pip is the queen's son

412-03-14 The gate
letter.story · letter.story:10
The letter from Maren to Corvin doesn't arrive until 412-03-20.
```

To mend it, change `412-03-20` to `412-03-12` in the file, and press `r` to read it again. The title
bar now says "Every use has a source". Press `q` to quit.

For a larger world, run `tmp/main sample/*.story`. Press `c`, type `ysolde` and Enter, and then press
End, Enter and Enter. That follows the queen's secret back to the midwife who witnessed it. Then
press `u`, and `c` and Enter for everyone, to see the authors' four slips.

## Keys
| Key | What it does |
|-|-|
| Up, Down, Page Up, Page Down, Home, End | Move through a list |
| Enter | Open a scene, trace a fact, or go to the scene of a link in a chain |
| Esc or Backspace | Go back |
| `c` | Filter to a character. In an open scene, see what anyone knows by then, even if absent |
| `a` | With a filter, list all the scenes, or just that character's |
| Left, Right | In an open scene, switch among the people in it |
| Tab | In an open scene, switch between what's known and what happens |
| `u` | List the uses with no source, and why each has none |
| `r` | Read the files again |
| `q` | Quit |

## Story files
You can give the program any number of UTF-8 files, in any order. It never changes them, and one
that's named twice is read once. Indenting is optional, and a line that begins with `#` is a comment.

    book The Salt Crown
    fact heir, Pip is the drowned queen's son

    scene 412-03-14 21:00, The midwife's confession
      present Oda, Maren, Old Tam
      witnessed heir by Oda
      told heir by Oda, to Maren
      leaves Oda
      enters Pip
      sent heir by Maren, to Corvin, arrives 412-04-02
      used heir by Old Tam

| Line | What it means |
|-|-|
| `book TITLE` | The scenes below are from this book. Until then, the file's name stands in |
| `fact LABEL, STATEMENT` | A secret, and the one word by which scenes in any file refer to it |
| `scene DATE, TITLE` | Begins a scene. The lines in it happen in the order written |
| `present NAME, NAME` | Who is in the room at the start, if anyone. One such line, before anything happens |
| `enters NAME, NAME` | They come into the room, for the first time or again |
| `leaves NAME, NAME` | They go out, and keep what they've learned |
| `witnessed FACT` | Everyone in the room learns it at first hand. Add `by NAME, NAME` if only some do |
| `told FACT by NAME` | Said aloud, so everyone in the room hears it |
| `told FACT by NAME, to NAME, NAME` | A whisper, which only those named hear |
| `sent FACT by NAME, to NAME, arrives DATE` | A letter. For a lost one, end with `never arrives` |
| `sent FACT by NAME, to NAME, takes N days` | A letter that arrives 1 to 99 days after this scene. `day` will do too |
| `used FACT by NAME` | They allude to it or act on it, and nobody learns it from that |

Anyone who is in the room at any point is in the scene, and latecomers are listed as entering later.
"What happens" says MISSED beside each telling or witnessing that the chosen character was out of
the room for, or that was whispered to others. A use with no source is explained by the first such
line that would have given it one. A witnessing with `by` is never missed, and nor is a letter.

### Dates
A date is `YEAR-MONTH-DAY` in your own calendar, so `396-13-40` and `-20-1-1` are fine, and may be
followed by a 24-hour time. **News passes from one scene to another only if the dates show which
came first.** So for two scenes on one day, or a scene and a letter's arrival, give both a time. A
scene with no time is taken to be over by the time that any letter from it arrives. The time goes
before the comma, so `scene 412-03-10, 21:00, Night` is refused. Only a scene that has a time may
have a title that begins with one.

A letter that `takes` days moves with its scene, and arrives with no time of day. For an hour, or
for the same day, write `arrives`. Only the days that the files show are counted. Five days after
`412-03-28` is `412-03-33` if a scene or an `arrives` has that day of the month or a later one.
Otherwise it's shown as "5 days after 412-03-28", and the month may end with the last day that's
written for it. If that's the 30th, the letter is in time from `412-04-04` on.

### Names and statements
In a name, curled apostrophes and look-alike hyphens count as the plain ones, so `T’Kal` is `T'Kal`.
Two names that differ only in case are refused. So are two labels with the same statement, even if
it differs in case or in those marks. A comment needs a line of its own, so `present Bo # hiding` is
refused, though `Guard #2` is a name.

Invisible characters are ignored, but for a joiner or the like inside or at the end of a word, which
some scripts need. Two names, or two labels' statements, that differ only in those are refused. To
mend one, type it again in both places.

### What else is checked
The files are also refused if a letter arrives before it's sent, a fact is never stated, someone
whispers to themselves, or an empty room witnesses something. Whoever witnesses, tells, sends, uses,
is whispered to or leaves has to be in the room, and whoever enters has to be out of it. The message
gives the file and the line.

## Limits
- **Characters and the calendar aren't declared.** So a misspelling makes a new character, as does a
  note such as `Bo (hiding)` or `Bo #1 suspect`, and a swapped day and month passes. The picker's
  list of names, at `c`, is the place to check the cast.
- The picker sorts names that begin with an accented letter after `Z`, so `Éowyn` is far from
  `Eowyn`.
- Case goes by Unicode's usual rules, which don't pair Turkish `ı` with `I`, or `i` with `İ`.
- **The program never guesses at an order.** If the dates don't show that the news came first, a use
  is listed, though it may be fine.
- **Nothing says how long your months are.** So a letter that takes days may be counted as late when
  it isn't, and where the files show few days, that can go on for years. Writing `arrives` settles
  it. And a mistyped date in any scene, such as `412-03-41`, lengthens its month, which can hide a
  slip.
- In choosing the first news, an arrival that isn't known exactly counts as the latest that it could
  be. So a chain may pass over news that really came sooner, such as a letter shown as "5 days after
  412-03-28".
- **A lost `scene` line can go unnoticed.** If one is deleted or commented out, the lines below it
  fall into the scene above, and their `present` is refused. But nothing is refused if the lost scene
  has no `present` line, as when it begins with `enters`, or if the scene above has no `present` line
  and no events. So to cut a scene, cut all of its lines.
- A form feed counts as a line break, so later line numbers may differ from a text editor's.
- Keys come from standard input. So `tmp/main <(cat a.story)` works, but piping a story in, or
  starting the program by `xargs`, ends with "can't use the terminal". A story that comes from a pipe
  can't be reloaded.

## What's proved, and what's only tested
What's proved holds for every answer that the program gives, on any story. The rest is only tested,
on examples and on random stories. It isn't proved that the program never stops with a panic. For a
programmer, src/rules.stet states the rules exactly, and begins with the four of the brief.

### Who knows what
These are proved:
- Every chain ends at a witness. Each teller in it learned the fact before passing it on, and each
  letter in it arrived before it was relied on.
- If there's any such chain, one is found. That depends on the story's dates and the order of lines
  within a scene, and not on the order of the books.
- Nobody is in a chain twice, and everyone in it knows the fact by the scene that it's traced from.
  Nothing in it is dated after that scene.
- At every step, a chain follows the news from a witness that arrived first, counted as under Limits.
- Except by letter, nobody learns a fact while they're out of the room, or from a whisper that
  doesn't name them. Whoever hears a teller who has a source knows the fact for the rest of that
  scene, and in every scene that the dates show to be later.
- A letter that takes days is in time for a scene exactly if its last day would be over by then,
  even with every month and year as short as the files allow. So it's never early, provided that
  every date in the files is a real one, and your calendar skips no number but 0.
- If someone knows a fact in a scene, a letter sent in that scene never becomes their source for it.
  If the scene has a time, nor does any other letter that arrives too late for it.

If two letters are each shown as so many days after a date, and no written date falls between them,
which came first is only tested.

### Slips and their explanations
These are proved:
- Telling, sending or using a fact is marked as having no source exactly when it has no chain.
- Each reason that's found for a missing source is true of the event that it cites. If none is found,
  then no news of the fact from a witness ever reaches that person, and none from anyone may have
  reached them in time.
- The missed line that's found is the first in the timeline that had a source and came in time. If
  there's such a line, one is found.

Which near misses are chosen, and their order, are only tested. So is putting them into sentences,
such as saying "never learns it" when there are none, and whether an arrival is shown as a date.

### The lists and pages
These are proved, after any keys, changes of filter and reloads:
- The timeline holds exactly the scenes that pass the filter, in date order. A scene is a
  character's exactly if they're present at its start or enter it.
- The list of uses holds exactly those with no source that pass the filter, in the timeline's order,
  and each scene's count agrees with it. The explanation below it is for the selected use.
- An open scene lists exactly the facts that its character has a chain for on entering, each once,
  with the latest news at the top. The source that it gives for a fact is where that chain begins.
- An open scene marks exactly the lines that its character missed, and none if they're never in it.
- Every open page holds those answers for the person, scene and fact that it names, in the world
  that was loaded last.

The proofs stop at what the lists and pages hold. Drawing them, their wording, what each key does,
the picker and the terminal are only tested. So are the order of scenes whose dates tie, and the
order of a scene's people.

### Reading the files
These are proved:
- If the files load, each line was blank, a comment, or began with one of the ten words above. Each
  scene and each event is in the world, under its file and line.
- Whoever is named as witnessing, telling, sending, using or being whispered to is in the room then.
- No world has two facts with the same statement, whatever order its files are given in.
- No two names in a world's cast, and no two of its statements, differ only in invisible characters.
- A reload only reads what it has just found to be a plain file.

The rest of reading is only tested:
- Every file that you name is read, just once, and a good one is accepted.
- A file is split into lines, and its spaces and invisible characters are tidied.
- The right names, dates and numbers of days are read from a line, `book`, `fact` and `present` do
  what the table says, and each event is put in its own scene.
- The cast has everyone who is in the scenes.
- Two names or statements also count as the same if they differ in case, in apostrophes or hyphens,
  or in whether an accent is joined to its letter.
- The other mistakes above are refused, and each message names the right line.

### How it's tested
- A slow, separate model works out the timeline, the cast, what everyone knows, the chains and the
  explanations for random worlds, and the program has to agree with it. Other tests tour those worlds
  by keys, through filters and reloads, and compare the screens with the model.
- Those worlds are written with odd spaces, line breaks, apostrophes, hyphens and invisible
  characters, and read back. A bad line has to be named wherever it's put, and adding or dropping a
  word has to show. A note after a name has to be refused, and so does a lost `scene` line, but for
  the cases under Limits.
- Invisible characters are put at every place in a name and in a statement. Random facts have to
  load unless two clash, and then the first clash has to be named.
- Days are counted in made-up calendars with uneven months, and compared with the true arrivals.
- For each kind of news that the dates leave in doubt, following the advice has to mend the use.
- A script drives the built program through 100,000 scenes, and through as many facts, names,
  entrances, exits and letters. It also gives it stories from pipes.

To check all of this, run `stet prove --thorough` and then `stet test --thorough --scripts`.
