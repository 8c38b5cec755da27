# Notes

## Rules that must always hold
1. Changing a letter's vowel never changes its consonant, and neither the backtick nor any other change of its consonant changes its vowel. In the report, `hW` keys the consonant of ኀ, and isn't a change of vowel.
2. Two words are grouped only when they match, apart from a listed prefix, a listed suffix while suffixes are on, rows that sound the same, and two sets of letters that match anywhere in a name: ሀ ሃ ሐ ሓ ኀ ኃ, and አ ኣ ዐ ዓ.
3. If my report spells a name in two such ways, I'm shown them. Once I've ignored the name, it comes back by itself only with a spelling that I haven't been shown, and any such spelling is still shown.
4. Harmonizing a name keeps each occurrence's prefix and suffix, with the vowel of a suffix that has merged, and touches no other word.
5. Ignoring a name takes no other name off the list. Neither that nor listing it again changes any text, or loses anything that I could undo or redo.
6. What I save is what I see, and whatever I didn't change is saved byte for byte.
7. I never lose work unless I say so. A change can be undone, and a failed save doesn't drop it. Closing the terminal, SIGTERM, SIGHUP, SIGINT and SIGQUIT keep a copy of it, if the folder can be written.
8. The program quits only when I've asked it to, and my report is saved or I've discarded it.

## Other rules

### Words and names
- A word is a run of letters and their marks, in any script. Digits, punctuation and a zero-width space end it. Any other invisible character is part of a word if it's inside it, and not if it's at either end. A mark that follows no letter, as an emoji's does, is in no word.
- A name is within one word, so a name of several words is harmonized a word at a time. It has at least two letters, so the labels ሀ and ሐ in a list aren't grouped.
- A prefix counts only as it's spelled in the list, and only if two letters or more follow it. ሥለሐረር has no prefix, so it's grouped with ስለሐረር as a whole word, and a pick there can turn ሥለ into ስለ.
- A mark or an invisible character isn't one of the three letters that a suffix needs before it.
- A suffix that begins with ኡ or ኦ always merges, so ሐረርኡ isn't ሐረር with ኡ. No other vowel merges, nor does a letter that has no chart.
- A word that begins like a prefix or ends like a suffix, such as ከሚሴ, is read both ways. It can be in several groups, but is in each once at most.
- If ስ and ሥ are both listed as suffixes, ዮሐንስ and ዮሐንሥ are listed as one name, even beside ዮሐን. They stay listed until one is edited by hand or the name is ignored.

### The list of names
- A group isn't shown if another has all of its words, unless it spells two of them differently and the other spells them alike. Letters that are in a listed prefix of all of a group's words don't count for that. It stays hidden even if the other is ignored.
- Of two groups with the same words, the one that takes the longer prefix from the first word is shown, and then the one whose suffix takes less of it. A merged vowel is less than a letter. So ሆሳዕና and ሆሣዕና are shown whole, and so are ንጉሡ and ንጉሱ.
- Names are listed in the order that they first appear. Two that first appear in one word go by the shorter prefix, and then the shorter suffix.
- After a pick or `i`, the next name in the report is selected, or the last one listed if there's no next. After `s`, or an `r` that lists names again, the first is.
- A name is offered its commonest spelling, or the one that it was last given if it has been picked since the list was opened.
- A spelling that's chosen with ← or → lasts until another name is selected, or Enter, `i`, `r` or `s` rebuilds the list. After an undo or a redo, one that was only offered is offered afresh. With nothing to undo or redo, only the notice changes.
- A word stays left out until the list is closed, or an undo or a redo moves it. That's one that adds or removes characters at its start or anywhere earlier in the report.
- If a listed prefix or suffix keeps a word from getting all of the picked spelling, a notice says so.
- With no name to list, the list and a save say "Some names differ before a suffix. Press s in the list of names." if turning suffixes on would list one. Otherwise they say "Every other name is spelled in one way." if an ignored name is still spelled in several ways, even if that shows only with suffixes on, or else "Every name is spelled in one way." Opening a report says none of these. Any count of names follows the switch.

### Ignoring
- The spellings that count as shown are those that the name's words have at the moment when `i` is pressed. The name stays ignored even if it's spelled in one way for a while. When a new spelling lists it again, none of its words is left out.
- Another name that's in the list when `i` is pressed has been dealt with once it's ignored too, or while that list would find it spelled in one way. So undoing its pick lists it again, and so does a second spelling.

### Typing and undo
- The chart's arrows pass over letters that don't exist. Each key counts by itself, so ``H` `` can't turn ኰ into ኈ, since the row of ሐ has no such letter, but the arrows can. Ethiopic letters that Amharic doesn't use, such as ቐ, are kept but have no chart.
- `W` gives ኋ only after a ህ that was just typed and still waits for its vowel, and a vowel then acts as it does after `kW`. In the chart, `W` on the row of ሀ is refused.
- A comma, colon or semicolon that's typed after a digit stays Latin, as in 1,200 and 10:30. Pasted text is never transliterated.
- One undo takes back one typed word at most, whatever parts it from the word before. Punctuation and digits stay with the word before them. A space goes with all that follows it, up to the next space or a second word, so `(selam)` and `12Na` are each undone whole. A line break or a tab is a step of its own.
- Harmonizing is undone a name at a time. A key that changes nothing isn't a step, and keeps what can be redone.

### Files and quitting
- A file keeps its byte-order mark and its line endings. New lines end in CR LF only if all of its lines did. A file that isn't UTF-8 is refused.
- A control character is shown as ?, and so is a carriage return that no line feed follows.
- Ctrl-C quits as Ctrl-Q does.
- If "save and quit" finds that the file has changed, it quits once the overwrite succeeds. Esc, keeping a copy or a failed save calls off the quitting, and no later save quits because of it.
- A question is answered by a Ctrl key or Esc, and ignores typing and pastes.
- A copy of unsaved work is always a new file, which only its owner can read. A failed save offers to keep one too.
- After a signal, the key in hand is finished before the copy is kept, and the copy doesn't wait for a terminal that has hung.
