# Reviews

## 2027-01-07, a second look
I looked where the review below didn't, and found two small bugs. I found none in who knows what.
That review's bug is still open. Inputs are written as they are there.

### Bug 1: a story can't be piped in on standard input
- **Input:** at a terminal, `cat sample/*.story | tmp/main /dev/stdin`
- **Right answer:** the sample's timeline, with 4 uses that have no source. NOTES.md says "A story
  may come from a pipe", and `tmp/main <(cat sample/*.story)` shows just that.
- **What it did:** it exits with code 1, and says "whoknows: can't use the terminal: the path or the
  operation is invalid". Nothing is wrong with the terminal or the path.

`tmp/main /dev/stdin < a.story` ends the same way, and so does a plain file when standard input is
redirected, as in `ls a.story | while read f; do tmp/main $f; done`. `-` is refused as a file name.

### Bug 2: a name with a dotless ı, in capitals, makes a second person
- **Input:** `scene 412-03-10, The desk` / `present Işık` / `witnessed heir` /
  `scene 412-03-11, The gate` / `present IŞIK` / `used heir by IŞIK`
- **Right answer:** refused at `a.story:6`, as `ÉOWYN` is after `Éowyn`. README.md says that two
  names that differ only in case are refused, and `IŞIK` is `Işık` in capitals.
- **What it did:** it loads, lists line 7, and says "IŞIK never learns it, in any of these files."

`fact a, Işık lives` and `fact b, IŞIK LIVES` load together too, against rule 10. And with `İpek` in
the cast, typing `ipek` in the picker gives "Nobody has that name." It takes Turkish letters, so it
may be enough to say so in README.md.

### For the owner to decide
1. **A lost `scene` line can hide a slip.** Take `scene 412-03-10, The desk` / `present Oda, Bo` /
   `scene 412-05-01, Cut` / `present Cy` / `witnessed heir` / `scene 412-03-11, The gate` /
   `present Bo` / `used heir by Bo`. Bo's use is rightly listed. Put `#` before Cut's `scene` line,
   and "Every use has a source", since its lines join The desk. A second `present` is accepted if
   nothing has happened yet in the scene.
2. **A time after a comma becomes part of the title, and still looks like a time.**
   `scene 412-03-10, 21:00, Night` is cited as "412-03-10 21:00, Night", but has no time. A use there
   of a fact from `scene 412-03-10, 09:00, Morn` is listed, with "Add times that do."
3. **"Never learns it" is said of someone who is told, when only the order is in doubt.** In three
   scenes on one day with no times, Oda witnesses a fact, she tells Bo, and Bo uses it. His whole
   explanation is "Bo never learns it, in any of these files." Two of the three scenes are about how
   he learns it, and adding times is all that's needed.
4. **The picker parts the spellings that it's meant to catch.** README.md sends the editor there to
   check the cast, but it lists `Eowyn`, `Faramir`, `Zed` and then `Éowyn`.
5. **One fact, stated again with a curled apostrophe, stops the load.** The message is `"heir" says
   something else`, of two lines that look alike. Under two labels, those same lines "say the same".
   The look-alikes ticket kept this on purpose.
6. **An open scene cuts its heading short.** At 80 columns it gives its people three lines, so with
   twelve long names, "Entering later" is lost behind the "…". With a long path and no `book` line,
   its file and line are lost too.

### What I tried
All of it was on the built program, in a terminal.
- Pipes, redirected input and output, a folder, UTF-16, an empty file, and odd file names.
- The focus through Tab, Left, Right, the picker and nested pages, keys typed ahead, and a paste.
- 625 random moves and reloads in long lists of wrapped rows, in 25 worlds. The highlighted use was
  always the one that was explained, opened and traced, and was still selected on coming back.
- A failed reload with pages open, and a filtered character who is cut and then put back.
- Ctrl-Z and `fg`, Ctrl-C, SIGTERM, NO_COLOR, and screens down to 20 by 5.
- Scenes with nobody in them, a letter across year 0, long statements, and escape codes in titles.
- 5,000 scenes, each with 100 people and 20 tellings, in a file of 5 MB. It loads in 4 seconds and
  0.8 GB, and keys stay quick. A reload peaks at 2.5 GB, and each of seven more kept another 7 MB.

## 2027-01-07, after `takes N days`
I found one small bug, and none in who knows what or in counting a letter's days.

In each input, the first line of `a.story` is `fact heir, Pip is the queen's son`, and a slash
separates the lines that follow it.

### Bug: an invisible character after a space makes a second person
`<ZWNJ>` stands for U+200C, the zero-width non-joiner.

- **Input:** `scene 412-03-10, The desk` / `present Corvin` / `witnessed heir` /
  `scene 412-03-20, The gate` / `present <ZWNJ>Corvin` / `used heir by <ZWNJ>Corvin`
- **Right answer:** one Corvin, and every use has a source. NOTES.md says that characters that can't
  be seen are ignored, unless they modify the letter before them. Here there's no letter before it.
- **What it did:** it loads with no warning, lists line 7, and says "Corvin never learns it, in any
  of these files."

A letter `to <ZWNJ>Corvin` or `to Old <ZWNJ>Tam` goes astray too, and the picker then has two rows
that look the same. U+200D, U+FE0F and U+034F before a recipient's name also lose the letter. And
`fact son, <ZWNJ>Pip is the queen's son` loads beside `heir`, against rule 10, so a scene can list
the same statement twice.

### For the owner to decide
The first four follow from the open question in NOTES.md, on how long the months are. They begin
`scene 412-03-10, The desk` / `present Maren` / `witnessed heir` /
`sent heir by Maren, to Corvin, takes N days`.

1. **A letter can count as not yet arrived, years later.** With 5 days, Corvin's use on 412-04-02 is
   listed, even with scenes on 412-02-30 and 411-03-30. So is one on 415-01-01. With 30 days, so is
   one on 430-01-01. The advice is to write `arrives`, which is the work that the ticket set out to
   end. I'd expect this to be common.
2. **A mistyped date in an unrelated scene can hide a slip.** Date the desk 412-03-28, with 5 days
   and a use on 412-04-01. With another scene on 412-03-30, the use is rightly listed. Mistype that
   one as 412-03-41, and "Every use has a source".
3. **A chain can name the wrong teller.** With 2 days, and Maren also telling Corvin on 412-04-01,
   he's traced to that telling. The letter came first unless the month has under 12 days, and
   nothing on the screen says that there's a doubt.
4. **"Add times that do" can't be followed for a letter that takes days.** With 5 days, the desk at
   06:00 and a use at 412-03-15 23:00, both scenes have times, and it still says so. Only `arrives`
   helps, and the message doesn't mention it.
5. **A misspelled recipient takes the letter, with no warning,** as README.md says. After
   `to Corvin and Oda`, "Corvin never learns it". A joiner inside or after a name does the same, and
   can't be seen in Latin script.
6. **A page break counts as a line.** After a line that holds only a form feed, the use that
   `grep -n` finds at line 9 is cited as `a.story:10`.

### What I tried
All of it was on the built program, in a terminal.
- The README's tour, the ticket's cases 1, 2, 3 and 6, and a dozen other odd endings.
- Letters across months and years, and the largest and smallest dates.
- 400 random worlds with entrances, whispers and letters. The count of uses with no source always
  matched a separate model. Each then took 120 random keys, resizes and reloads, with no panic.
- A use with all nine explanations at 80 by 24, and control and invisible characters in names.
- A file named twice, through a link, copied, cut short, and deleted and put back while in use.
- 50,000 scenes with 1,000 people and 2,000 facts. They load in 2 seconds and reload in 3. After so
  slow a reload, "Reloaded." vanishes at once, though the new world is shown.
