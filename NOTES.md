# Notes

## Open questions
- **Which rows sound the same?** SPEC.md doesn't list them. They are ሀ ሐ ኀ, ሰ ሠ, አ ዐ and ጸ ፀ. ኸ is left out, since ኸ (hä) and ሀ (ha) don't sound the same.
- **Should ሀ match ሃ, and አ match ኣ?** They sound the same, but differ by a vowel, and SPEC.md groups words that differ only by rows. So ሀይሉ and ኃይሉ aren't grouped, and nor are አለም and ዓለም, though both pairs are common.
- **Which prefixes are listed?** SPEC.md doesn't say. They are the common prepositions, and the officer can give a list of her own.
- **May a pick respell the start of a name that only looks like a prefix?** The program can't tell the እንደ of the name እንደርታ from the prefix እንደ, so it keeps both. The officer can harmonize እንደርታ and ዕንደርታ to the first, but has to edit by hand to get the second. The alternative is a key that marks one word as having no prefix.
- **Should a word that's left out of one name be left out of its other name too?** It is, and the screen shows it so. If ከሚሤ is left out of ሚሴ, the officer has to put it back to harmonize it with ከሚሴ. The alternative is to leave it out of one name at a time.
- **Should grouping look past a mark or an invisible character inside a word?** It doesn't, since SPEC.md names only prefixes and rows. So ሀረር with a soft hyphen in it isn't grouped with ሐረር, and nor is የሀረር with a direction mark after its prefix.
- **Should `hWa` type ኋ?** The row of ሀ has no such letter, so the W is refused, and `behWala` gives በሃላ. በኋላ is ``beH`Wala``. Allowing it would let a vowel's key change the row, against rule 1.
- **Where should unsaved work go if the working folder can't be written?** After a signal or a lost terminal it's then lost. Trying the report's folder or the home folder next would need wider limits in package.stet.

## Rules that must always hold
1. Changing a letter's vowel never changes its consonant, and changing its consonant never changes its vowel.
2. Two words are grouped only when they match, apart from a listed prefix and rows that sound the same.
3. If my report spells a name in two such ways, I'm shown them.
4. Harmonizing a name keeps each occurrence's prefix, and touches no other word.
5. What I save is what I see, and whatever I didn't change is saved byte for byte.
6. I never lose work unless I say so: a change can be undone, and quitting or a failed save doesn't drop it.

## Other rules
- A word is a run of letters and their marks, in any script. Digits, punctuation and a zero-width space end it. A name of several words is harmonized a word at a time.
- Any other invisible character is part of a word if it's inside it, and not if it's at either end. A mark that follows no letter, as an emoji's does, is in no word.
- A name has at least two letters, so the labels ሀ and ሐ in a list are never grouped.
- Suffixes aren't looked past, so ሐረር and ሀረርን aren't grouped.
- A prefix counts only as it's spelled in the list, and only if two letters or more follow it. ሥለሐረር has no prefix, so it's grouped with ስለሐረር as a whole word. A pick there can turn ሥለ into ስለ, but never respells ስለ: that word gets the rest of the spelling, and a notice says so.
- A word that begins like a prefix, such as ከሚሴ, is read both ways, and can be in two groups. A group isn't shown if another has all of its words. If two have the same words, the one with the shorter name is shown.
- Names are listed in the order that they first appear, and the commonest spelling is offered first. Until the list is closed, a name that has been picked starts on that spelling.
- After a pick, the next name in the report is selected, or the last one listed if there's no next.
- A word stays left out until the list of names is closed, or an undo moves the words.
- The chart's arrows pass over letters that don't exist, and a key that asks for one is refused. Each key counts by itself, so ``H` `` can't turn ኰ into ኈ, since the row of ሐ has no such letter, but the arrows can. Ethiopic letters that Amharic doesn't use, such as ቐ, are kept but have no chart.
- A comma, colon or semicolon that's typed after a digit stays Latin, as in 1,200 and 10:30. Pasted text is never transliterated.
- Typing is undone a word at a time, and harmonizing a name at a time. A key that changes nothing isn't a step, and keeps what can be redone.
- A file keeps its byte-order mark and its line endings. New lines end in CR LF only if all of its lines did. A file that isn't UTF-8 is refused.
- A control character is shown as ?, and so is a carriage return that no line feed follows.
- Ctrl-C quits as Ctrl-Q does, and both ask about unsaved changes.
- A question is answered by a Ctrl key or Esc, and never by typing, which it ignores.
- If a signal or a lost terminal ends the program, unsaved work goes to a new file in harmonizer-unsaved/, in the working folder, which only its owner can read. A failed save offers the same.
