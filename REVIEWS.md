# Reviews

## 2027-01-08, at 7f6e47e
I read the code and drove the built program on a terminal, from 1 by 1 to 80 by 24. I tried:
- Ignoring, picking and leaving out, mixed with edits, undo and the suffix switch, and a list of 100 names.
- Pastes of up to 20 MB, with control characters or bad UTF-8, and one that stalls for 12 s.
- Files with a byte-order mark or mixed line endings, cut short, or reached through a link. Files that are removed, emptied or replaced while open, and two editors on one file.
- Signals, a lost terminal, and piping the program into itself.
- Reports of up to 5 MB: nearly all different words, one name throughout, huge words, and 2 million lines. An ordinary one opens, groups and saves in under a second each. A typed key takes about 60 ms if all 5 MB is one paragraph.

I found two bugs. Neither changes the report before it's shown in the preview, and Ctrl-Z takes the pick back.

### Bugs
1. **An ignored name comes back after an edit that adds no spelling.** It happens to a name that begins like a prefix, as ለገሰ and ከሚሴ do.
   - **Input:** the report is `ከሚሴ ከሚሤ የከሚሴ`. Ctrl-G lists one name, ከሚሴ / ከሚሤ. Press `i` and Esc, then Ctrl-End, Backspace five times to delete the last word, and Ctrl-S.
   - **Right answer:** "Saved. Every other name is spelled in one way.", and Ctrl-G lists nothing. The ticket says that an ignored name "isn't listed or counted again until I quit, though I close the list, edit, undo or switch suffixes". README.md says that it comes back "only if it gets a spelling that you haven't been shown", and both words that are left were shown.
   - **What it did:** "Saved. 1 name is spelled in more than one way. Press Ctrl-G to choose." Ctrl-G lists the same two words as ሚሴ / ሚሤ, and offers ከሚሤ → ከሚሴ.
   - **Adding a word does it too:** in `ለገሰ ለገሠ`, press Ctrl-G, `i` and Esc, and type `yelegese ` (የለገሰ). A save counts 1 name, and Ctrl-G lists ለገሰ / ለገሠ. Enter there respells ለገሠ, which had been ignored as right.
   - NOTES.md's second open question is close to this, but its case is the suffix switch. Here suffixes are off throughout, and the list has just one name at any time.
2. **An undo that moves no word puts back the words that were left out.**
   - **Input:** the report is `ሐረር ሀረር ኀረር` and a line break. Press Ctrl-End and type `selam`. Press Ctrl-G, Tab, ↓ and Space to leave out ሀረር. Press Ctrl-Z, which takes ሰላም off the last line, and then Enter.
   - **Right answer:** `ሐረር ሀረር ሐረር`. NOTES.md says "A word stays left out until the list of names is closed, or an undo moves the words", and every word is where it was.
   - **What it did:** `ሐረር ሐረር ሐረር`. The word's box is ticked again, with no notice.

### For the owner to decide
Each of these follows the written rules, or is a gap that they name, but could hurt a report.
- **A prefix can count as part of a short name.** `በሀ እና በሐ` ("in item ሀ and in item ሐ") is listed as one name, and Enter gives `በሀ እና በሀ`. With suffixes on, `የአለ የዓለም` is listed as የአለ / የዓለ, and Enter gives `የአለ የአለም`. NOTES.md says that those labels are never grouped, and README.md that ዓለም is never gathered with አለ, but both hold only without a prefix. The program can't tell these from በዓሉ and በአል, which should be gathered.
- **An ignored pair can be merged by one Enter when it's listed again.** Ignore ድህነት / ድኅነት and paste ድሕነት before it: Ctrl-G and Enter give `ድሕነት ድሕነት ድሕነት`. In `ድህነቱ ድኅነቱ ድህነት`, Ctrl-G, `i`, `s` and Enter turn ድኅነቱ into ድህነቱ. These are NOTES.md's two open questions. Nothing on the screen says that those words had been ignored. Should they start left out?
- **"Every name is spelled in one way." can be too sure.** With suffixes on, a save says it of `ደሴ ደሤን`, of `ኃ/ማርያም ሀ/ማርያም`, and of ሐረር beside a ሀረር that has a soft hyphen or a gemination mark in it. The soft hyphen can come in with a paste.
- **Some endings keep no copy of unsaved work.** With a file named harmonizer-unsaved in the working folder, SIGTERM loses the work and says so. SIGUSR1 and SIGALRM lose it with no message, though NOTES.md says "a signal". SIGHUP, SIGINT, SIGQUIT, SIGTERM and a lost terminal all keep a copy.

## 2027-01-08, second review, at e68e4e6
The code is the same as in the review above, so I looked where that one didn't. I read the code, drove the built program on a terminal, and tried:
- Typing, the chart, the help and the questions, with a paste or another key in the middle of a letter, and other terminals' codes for F1, End and Enter.
- Odd names for the report's file, a missing folder, a hard link, and a save that runs out of room. Lists of prefixes and suffixes that are empty, piped, badly separated or 500 entries long.
- Names that share a word, and the other gaps under README.md's "Limits".
- Signals and a closed terminal while the program is busy, and stopping and continuing it.
- 150 sessions of 600 random keys, pastes and resizes, on text with emoji, marks and control characters. None panicked, and undoing everything gave back the file's bytes.

Like the first review, I didn't see a save refused for lack of permission. I found three bugs, and only the first loses work.

### Bugs
1. **Unsaved work is lost if the terminal closes, or a signal comes, while the program is behind on its keys.** A held key puts it behind in a large report, and it then looks stuck, which is when someone would close the window.
   - **Input:** this report of 5 MB, which has 512 names:

         python3 -c "L='ለመረቀበተነደ'; print((' '.join(h+a+b+c for a in L for b in L for c in L for h in 'ሐሀ')+'\n')*375, end='')" > report.txt

     Type `selam `, press Ctrl-G, and hold Enter for five seconds (150 presses, at 30 a second). Then close the terminal, or send SIGTERM or SIGHUP.
   - **Right answer:** the unsaved report is in harmonizer-unsaved/1.txt, as it is after 5 presses. NOTES.md says "If a signal or a lost terminal ends the program, unsaved work goes to a new file in harmonizer-unsaved/", and rule 6 says "I never lose work unless I say so". README.md's only exception is a working folder that can't be written, and this one could be.
   - **What it did:** it ended 5 s later, with no copy and report.txt unchanged, in four runs of four. So everything since the last save was lost, including the ሰላም that was typed before the key was held. After a signal it printed "stopped: the grace period after a signal ran out", which doesn't say that work was lost.
   - **Other ways:** holding `i` does it too. So did holding Enter for five seconds in a report of 2 MB with 300 names, and holding ← for ten at the end of a 5 MB paragraph. It depends on the machine's speed: here a report of 1 MB kept its copy, even after 300 presses.
2. **One undo takes back many typed words, if ፡ or ፣ is between them and no space.** ፡ is Amharic's own word separator, and the help lists its key.
   - **Input:** in an empty report, type `selam:new:Herer:ketema` (ሰላም፡ነው፡ሐረር፡ከተማ), and press Ctrl-Z.
   - **Right answer:** only the last word goes, as it does when the words are typed with spaces. NOTES.md says "Typing is undone a word at a time", and that punctuation ends a word.
   - **What it did:** the report is empty. `selam,new,Herer,ketema` does the same. Ctrl-Y can bring it back, but not once she has typed again.
3. **In the list, Ctrl-Z and Ctrl-Y drop the spelling that was chosen, even with nothing to undo or redo.**
   - **Input:** the report is `ሐረር ሀረር`. Press Ctrl-G, and → to choose ሀረር. Press Ctrl-Y or Ctrl-Z, which says that there's nothing to redo or undo, and then Enter.
   - **Right answer:** `ሀረር ሀረር`. README.md says that ← → choose the spelling and Enter gives it, and the key in between said that it had nothing to do.
   - **What it did:** `ሐረር ሐረር`. The highlight and the preview do go back to ሐረር before the Enter. An undo of typing elsewhere in the report does the same.

### For the owner to decide
- **Two names that share a word can undo each other's picks for ever.** In `በሀይሉ የበሀይሉ የበሀይሉ ኃይሉ ኃይሉ`, Ctrl-G and Enter make the first word በኃይሉ. The next Enter, on the name that this brings up, makes it በሀይሉ again, and so on, with one name always left. Choosing በኃይሉ with → ends it, but nothing says that a pick reverses an earlier one. Should a word that has been picked start left out of its other name?
- **A pick can respell a word of a name that has just been ignored.** In `ከሚሴ ከሚሤ የከሚሴ ሚሴ`, Ctrl-G, `i` and Enter turn ከሚሤ into ከሚሴ. README.md names this limit, and the ticket asks for it, but the screen doesn't mark the word as ignored.
- **`'` after a vowel goes into the report, and splits the word.** The help says "' ends a letter, so that a vowel can follow it", but `esma'El` gives እስማ'ኤል, and `se'at` gives ሰ'አት. Each is then two words, so grouping misses it. `esmaEl` works, and a test keeps `'sa'` as quotation marks. Should the help say that `'` is only for a letter with no vowel?
- **A save parts a report from its hard links.** The other name keeps the old text, with no warning.
