# Reviews

## 2027-01-07, after `takes N days`
I found one small bug, and none in who knows what or in counting a letter's days.

In each input, the first line of `a.story` is `fact heir, Pip is the queen's son`, and a slash
separates the lines that follow it.

### Bug: an invisible character after a space makes a second person
`<ZWNJ>` stands for U+200C, the zero-width non-joiner.

- **Input:** `scene 412-03-10, The desk` / `present Corvin` / `witnessed heir` /
  `scene 412-03-20, The gate` / `present <ZWNJ>Corvin` / `used heir by <ZWNJ>Corvin`
- **Right answer:** one Corvin, and every use has a source. NOTES.md says that characters that can't
  be seen are ignored, unless they modify the letter before them. Here there's no letter before it.
- **What it did:** it loads with no warning, lists line 7, and says "Corvin never learns it, in any
  of these files."

A letter `to <ZWNJ>Corvin` or `to Old <ZWNJ>Tam` goes astray too, and the picker then has two rows
that look the same. U+200D, U+FE0F and U+034F before a recipient's name also lose the letter. And
`fact son, <ZWNJ>Pip is the queen's son` loads beside `heir`, against rule 10, so a scene can list
the same statement twice.

### For the owner to decide
The first four follow from the open question in NOTES.md, on how long the months are. They begin
`scene 412-03-10, The desk` / `present Maren` / `witnessed heir` /
`sent heir by Maren, to Corvin, takes N days`.

1. **A letter can count as not yet arrived, years later.** With 5 days, Corvin's use on 412-04-02 is
   listed, even with scenes on 412-02-30 and 411-03-30. So is one on 415-01-01. With 30 days, so is
   one on 430-01-01. The advice is to write `arrives`, which is the work that the ticket set out to
   end. I'd expect this to be common.
2. **A mistyped date in an unrelated scene can hide a slip.** Date the desk 412-03-28, with 5 days
   and a use on 412-04-01. With another scene on 412-03-30, the use is rightly listed. Mistype that
   one as 412-03-41, and "Every use has a source".
3. **A chain can name the wrong teller.** With 2 days, and Maren also telling Corvin on 412-04-01,
   he's traced to that telling. The letter came first unless the month has under 12 days, and
   nothing on the screen says that there's a doubt.
4. **"Add times that do" can't be followed for a letter that takes days.** With 5 days, the desk at
   06:00 and a use at 412-03-15 23:00, both scenes have times, and it still says so. Only `arrives`
   helps, and the message doesn't mention it.
5. **A misspelled recipient takes the letter, with no warning,** as README.md says. After
   `to Corvin and Oda`, "Corvin never learns it". A joiner inside or after a name does the same, and
   can't be seen in Latin script.
6. **A page break counts as a line.** After a line that holds only a form feed, the use that
   `grep -n` finds at line 9 is cited as `a.story:10`.

### What I tried
All of it was on the built program, in a terminal.
- The README's tour, the ticket's cases 1, 2, 3 and 6, and a dozen other odd endings.
- Letters across months and years, and the largest and smallest dates.
- 400 random worlds with entrances, whispers and letters. The count of uses with no source always
  matched a separate model. Each then took 120 random keys, resizes and reloads, with no panic.
- A use with all nine explanations at 80 by 24, and control and invisible characters in names.
- A file named twice, through a link, copied, cut short, and deleted and put back while in use.
- 50,000 scenes with 1,000 people and 2,000 facts. They load in 2 seconds and reload in 3. After so
  slow a reload, "Reloaded." vanishes at once, though the new world is shown.
