# Who Knows What Yet

A terminal browser for a story world that several authors share. It shows which secrets each
character could know at any scene, traces how the news reached them, and lists the uses that have
no source.

    stet build
    tmp/main sample/*.story

In the sample, press `c`, type `ysolde` and Enter, then End, Enter and Enter. That follows the
queen's secret back to the midwife who witnessed it. Then press `u`, and `c` and Enter for everyone,
to see the authors' four slips.

| Key | What it does |
|-|-|
| Up, Down, Page Up, Page Down, Home, End | Move through a list |
| Enter | Open a scene, trace a fact, or go to the scene of a link in a chain |
| Esc or Backspace | Go back |
| `c` | Filter to a character. In an open scene, see what anyone knows by then, even if absent |
| `a` | With a filter, list all the scenes, or just that character's |
| Left, Right | In an open scene, switch among the people present |
| Tab | In an open scene, switch between what's known and what happens |
| `u` | List the uses with no source, and why each has none |
| `r` | Read the files again |
| `q` | Quit |

## Story files
Give it any number of UTF-8 files, in any order. It never changes them. Indenting is optional, and
a line that begins with `#` is a comment.

    book The Salt Crown
    fact heir, Pip is the drowned queen's son

    scene 412-03-14 21:00, The midwife's confession
      present Oda, Maren, Old Tam
      witnessed heir by Oda
      told heir by Oda
      sent heir by Maren, to Corvin, arrives 412-04-02
      used heir by Old Tam

| Line | What it means |
|-|-|
| `book TITLE` | The scenes below are from this book. Until then, the file's name stands in |
| `fact LABEL, STATEMENT` | A secret, and the one word by which scenes in any file refer to it |
| `scene DATE, TITLE` | Begins a scene. The lines in it happen in the order written |
| `present NAME, NAME` | Who is there. This comes before anything happens |
| `witnessed FACT` | Everyone present learns it at first hand. Add `by NAME, NAME` if only some do |
| `told FACT by NAME` | Said aloud, so everyone present hears it |
| `sent FACT by NAME, to NAME, arrives DATE` | A letter. For a lost one, end with `never arrives` |
| `used FACT by NAME` | They allude to it or act on it, and nobody learns it from that |

A date is `YEAR-MONTH-DAY` in your own calendar, so `396-13-40` and `-20-1-1` are fine, and may be
followed by a 24-hour time. **News passes from one scene to another only if the dates show which
came first.** So for two scenes on one day, or a scene and a letter's arrival, give both a time.

## What's proved
These hold for every answer, on any scenes. src/rules.stet says what their words mean.
- A chain that's found ends at a witness. Each teller in it learned the fact before passing it on,
  and each letter in it arrived before it was relied on. Tracing never goes round in circles.
- If any such chain exists, one is found. Whether one exists depends on the story's dates and the
  order of lines within a scene, and not on the order of the books.
- Nothing in a chain is dated after the scene that it's traced from.
- The facts worked out for a character at a scene are exactly those that have a chain.
- Telling, sending or using a fact is marked as having no source exactly when it has no chain.

The rest is only tested: reading the files, the screens and keys, the character filter, the order
of each list, choosing the news that arrived first, and the reasons given for a missing source.
The tests also compare files and answers with a slow model on random worlds, and drive the built
program through 100,000 scenes. That no letter arrives before it's sent is checked at each load.
