# Notes

## Open questions
- **Which rows sound the same?** SPEC.md doesn't list them. They are ሀ ሐ ኀ, ሰ ሠ, አ ዐ and ጸ ፀ. ኸ is left out, since ኸ (hä) and ሀ (ha) don't sound the same.
- **Should ሀ match ሃ, and አ match ኣ?** They sound the same, but differ by a vowel, and SPEC.md groups words that differ only by rows. So ሀይሉ and ሃይሉ aren't grouped.
- **Which prefixes are listed?** SPEC.md doesn't say. They are the common prepositions, and the officer can give a list of her own.

## Rules that must always hold
1. Changing a letter's vowel never changes its consonant, and changing its consonant never changes its vowel.
2. Two words are grouped only when they match, apart from a listed prefix and rows that sound the same.
3. If my report spells a name in two such ways, I'm shown them.
4. Harmonizing a name keeps each occurrence's prefix, and touches no other word.
5. What I save is what I see, and whatever I didn't change is saved byte for byte.
6. I never lose work unless I say so: a change can be undone, and quitting or a failed save doesn't drop it.
