# Reviews

## 2027-01-08, at 7f6e47e
I read the code and drove the built program on a terminal, from 1 by 1 to 80 by 24. I tried:
- Ignoring, picking and leaving out, mixed with edits, undo and the suffix switch, and a list of 100 names.
- Pastes of up to 20 MB, with control characters or bad UTF-8, and one that stalls for 12 s.
- Files with a byte-order mark or mixed line endings, cut short, or reached through a link. Files that are removed, emptied or replaced while open, and two editors on one file.
- Signals, a lost terminal, and piping the program into itself.
- Reports of up to 5 MB: nearly all different words, one name throughout, huge words, and 2 million lines. An ordinary one opens, groups and saves in under a second each. A typed key takes about 60 ms if all 5 MB is one paragraph.

I found two bugs. Neither changes the report before it's shown in the preview, and Ctrl-Z takes the pick back.

### Bugs
1. **An ignored name comes back after an edit that adds no spelling.** It happens to a name that begins like a prefix, as ለገሰ and ከሚሴ do.
   - **Input:** the report is `ከሚሴ ከሚሤ የከሚሴ`. Ctrl-G lists one name, ከሚሴ / ከሚሤ. Press `i` and Esc, then Ctrl-End, Backspace five times to delete the last word, and Ctrl-S.
   - **Right answer:** "Saved. Every other name is spelled in one way.", and Ctrl-G lists nothing. The ticket says that an ignored name "isn't listed or counted again until I quit, though I close the list, edit, undo or switch suffixes". README.md says that it comes back "only if it gets a spelling that you haven't been shown", and both words that are left were shown.
   - **What it did:** "Saved. 1 name is spelled in more than one way. Press Ctrl-G to choose." Ctrl-G lists the same two words as ሚሴ / ሚሤ, and offers ከሚሤ → ከሚሴ.
   - **Adding a word does it too:** in `ለገሰ ለገሠ`, press Ctrl-G, `i` and Esc, and type `yelegese ` (የለገሰ). A save counts 1 name, and Ctrl-G lists ለገሰ / ለገሠ. Enter there respells ለገሠ, which had been ignored as right.
   - NOTES.md's second open question is close to this, but its case is the suffix switch. Here suffixes are off throughout, and the list has just one name at any time.
2. **An undo that moves no word puts back the words that were left out.**
   - **Input:** the report is `ሐረር ሀረር ኀረር` and a line break. Press Ctrl-End and type `selam`. Press Ctrl-G, Tab, ↓ and Space to leave out ሀረር. Press Ctrl-Z, which takes ሰላም off the last line, and then Enter.
   - **Right answer:** `ሐረር ሀረር ሐረር`. NOTES.md says "A word stays left out until the list of names is closed, or an undo moves the words", and every word is where it was.
   - **What it did:** `ሐረር ሐረር ሐረር`. The word's box is ticked again, with no notice.

### For the owner to decide
Each of these follows the written rules, or is a gap that they name, but could hurt a report.
- **A prefix can count as part of a short name.** `በሀ እና በሐ` ("in item ሀ and in item ሐ") is listed as one name, and Enter gives `በሀ እና በሀ`. With suffixes on, `የአለ የዓለም` is listed as የአለ / የዓለ, and Enter gives `የአለ የአለም`. NOTES.md says that those labels are never grouped, and README.md that ዓለም is never gathered with አለ, but both hold only without a prefix. The program can't tell these from በዓሉ and በአል, which should be gathered.
- **An ignored pair can be merged by one Enter when it's listed again.** Ignore ድህነት / ድኅነት and paste ድሕነት before it: Ctrl-G and Enter give `ድሕነት ድሕነት ድሕነት`. In `ድህነቱ ድኅነቱ ድህነት`, Ctrl-G, `i`, `s` and Enter turn ድኅነቱ into ድህነቱ. These are NOTES.md's two open questions. Nothing on the screen says that those words had been ignored. Should they start left out?
- **"Every name is spelled in one way." can be too sure.** With suffixes on, a save says it of `ደሴ ደሤን`, of `ኃ/ማርያም ሀ/ማርያም`, and of ሐረር beside a ሀረር that has a soft hyphen or a gemination mark in it. The soft hyphen can come in with a paste.
- **Some endings keep no copy of unsaved work.** With a file named harmonizer-unsaved in the working folder, SIGTERM loses the work and says so. SIGUSR1 and SIGALRM lose it with no message, though NOTES.md says "a signal". SIGHUP, SIGINT, SIGQUIT, SIGTERM and a lost terminal all keep a copy.
