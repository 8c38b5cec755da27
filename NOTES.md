# Notes

## Open questions
- Should a name that you haven't dealt with be listed while suffixes make it part of an ignored one? In `ድህነት ድኅነት ድህነቱ ድኅነቱ`, you ignore ድህነት / ድኅነት with suffixes off, and ድህነቱ / ድኅነቱ stays listed. With them on, all four words are the ignored name and have no new spelling, so nothing is listed until you turn them off again.

## Rules that must always hold
1. Changing a letter's vowel never changes its consonant, and neither the backtick nor any other change of its consonant changes its vowel. In the report, `hW` keys the consonant of ኀ, and isn't a change of vowel.
2. Two words are grouped only when they match, apart from a listed prefix, a listed suffix while suffixes are on, rows that sound the same, and two sets of letters that match anywhere in a name: ሀ ሃ ሐ ሓ ኀ ኃ, and አ ኣ ዐ ዓ.
3. If my report spells a name in two such ways, I'm shown them. Once I've been shown them and have ignored the name, those spellings don't list it again.
4. Harmonizing a name keeps each occurrence's prefix and suffix, with the vowel of a suffix that has merged, and touches no other word.
5. What I save is what I see, and whatever I didn't change is saved byte for byte.
6. I never lose work unless I say so: a change can be undone, and quitting or a failed save doesn't drop it.
7. The program quits only when I've asked it to, and my report is saved or I've discarded it.
8. Ignoring a name, or listing it again, changes no text and loses nothing that I could undo or redo.
9. Ignoring one name takes no other name off the list.
10. Closing the terminal, SIGTERM, SIGHUP, SIGINT and SIGQUIT keep a copy of my unsaved work, if the folder can be written.
11. An ignored name comes back by itself only with a spelling that I haven't been shown, and any such spelling is still shown.

## Other rules
- A word is a run of letters and their marks, in any script. Digits, punctuation and a zero-width space end it. A name of several words is harmonized a word at a time.
- Any other invisible character is part of a word if it's inside it, and not if it's at either end. A mark that follows no letter, as an emoji's does, is in no word.
- A name has at least two letters, so the labels ሀ and ሐ in a list aren't grouped, unless they have a prefix.
- No letters with different vowels match but those in rule 2. ሰ isn't ሳ, ሀ isn't ሁ, and the row of ኸ stays apart from that of ሀ.
- While suffixes are off, ሐረር and ሀረርን aren't grouped, and a pick can respell what would be a suffix.
- A prefix counts only as it's spelled in the list, and only if two letters or more follow it. ሥለሐረር has no prefix, so it's grouped with ስለሐረር as a whole word. A pick there can turn ሥለ into ስለ, but never respells ስለ: that word gets the rest of the spelling, and a notice says so.
- A word that begins like a prefix, such as ከሚሴ, is read both ways, and can be in two groups.
- A suffix counts only as it's spelled in the list, and a word has one at most. A mark or an invisible character isn't one of the three letters that it needs before it. A word that ends like a suffix is read both ways, and is in any one group once at most.
- A word that has the same name in two places, as ሰሠሰሰ does when ሰ is both a prefix and a suffix, is read with the longer prefix, as ሠሰሰ. Its other spelling isn't offered.
- If ስ and ሥ are both listed as suffixes, ዮሐንስ and ዮሐንሥ are listed as one name, even beside ዮሐን. No pick respells a listed suffix, so they stay listed until one is edited by hand or the name is ignored.
- A suffix that begins with ኡ or ኦ always merges, so ሐረርኡ isn't ሐረር with ኡ. No other vowel merges, nor does a letter that has no chart.
- While suffixes are on, a pick never respells a listed suffix that has three letters or more of its word before it, even in a word that's grouped whole. That word gets the rest of the spelling, and a notice says so.
- A group isn't shown if another has all of its words, unless it spells two of them differently and the other spells them alike. Letters that are in a listed prefix of all of a group's words don't count for that.
- Of two groups with the same words, the one that takes the longer prefix from the first word is shown, and then the one whose suffix takes less of it. A merged vowel is less than a letter. So ሆሳዕና and ሆሣዕና are shown whole, and so are ንጉሡ and ንጉሱ.
- Names are listed in the order that they first appear, and the commonest spelling is offered first. Two that first appear in one word go by the shorter prefix, and then the shorter suffix. Until the list is closed, a name that has been picked starts on that spelling.
- After a pick or `i`, the next name in the report is selected, or the last one listed if there's no next.
- Switching suffixes changes no text and isn't an undo step. It rebuilds the list and selects its first name.
- While suffixes are off, if only turning them on would list a name, the list and a save say "Some names differ before a suffix. Press s in the list of names." in place of "Every name is spelled in one way." Opening a report says neither. Any count of names follows the switch, and leaves out the ignored ones.
- Where the list or a save would say "Every name is spelled in one way.", it says "Every other name is spelled in one way." if an ignored name is still spelled in several ways, even if that shows only with suffixes on.
- Ignoring a name covers every way of reading the words that it has at that moment: with or without a prefix, and with suffixes on or off. Those spellings count as shown. A spelling that none of them had lists the name again, with none of its words left out.
- Another name that's in the list when `i` is pressed stays listed, even if it shares words. It has been dealt with once it's ignored too, or while that list would find it spelled in one way. So undoing its pick lists it again, and so does a second spelling.
- A name stays ignored until `r` or quitting, even if it's spelled in one way for a while. Nothing about it is written to a file. A group that an ignored name hides stays hidden, and a pick for another name still respells a word that the two share.
- `r` lists all of the ignored names again, and selects the first name in the list. With none ignored it does nothing, and nor does `i` with no name selected. Neither is an undo step, or puts back a word that's left out.
- In the list, an undo or a redo keeps a spelling that was chosen with ← or →, if the same name is then selected and still has it. One that was only offered is offered afresh. With nothing to undo or redo, it changes only the notice.
- A word stays left out until the list of names is closed, or an undo or a redo moves it. That's one that adds or removes characters at its start or anywhere earlier in the report.
- The chart's arrows pass over letters that don't exist, and a key that asks for one is refused. Each key counts by itself, so ``H` `` can't turn ኰ into ኈ, since the row of ሐ has no such letter, but the arrows can. Ethiopic letters that Amharic doesn't use, such as ቐ, are kept but have no chart.
- `W` gives ኋ after a ህ that was just typed and still waits for its vowel, and a vowel then acts as it does after `kW`. In the chart, `W` on the row of ሀ is refused.
- A comma, colon or semicolon that's typed after a digit stays Latin, as in 1,200 and 10:30. Pasted text is never transliterated.
- One undo takes back one typed word at most, whatever parts it from the word before. Punctuation and digits stay with the word before them. A space goes with all that follows it, up to the next space or a second word, so `(selam)` and `12Na` are each undone whole. A line break or a tab is a step of its own.
- Harmonizing is undone a name at a time. A key that changes nothing isn't a step, and keeps what can be redone.
- A file keeps its byte-order mark and its line endings. New lines end in CR LF only if all of its lines did. A file that isn't UTF-8 is refused.
- A control character is shown as ?, and so is a carriage return that no line feed follows.
- Ctrl-C quits as Ctrl-Q does, and both ask about unsaved changes.
- If "save and quit" finds that the file has changed, it quits once the overwrite succeeds. Esc, keeping a copy or a failed save calls off the quitting, and no later save quits because of it.
- A question is answered by a Ctrl key or Esc, and never by typing or a paste, which it ignores.
- In the list of names, the chart and the help, a paste changes nothing, and warns: "Nothing was pasted. Go back to the report first."
- The copy of unsaved work is a new file in harmonizer-unsaved/, in the working folder, which only its owner can read. A failed save offers the same.
- After a signal, the key in hand is finished and those that are waiting are dropped. The program then has 30 seconds to keep its copy and end, and the copy doesn't wait for a terminal that has hung.
