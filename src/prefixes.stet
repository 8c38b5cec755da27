// Which letters of a word are in a listed prefix, however the word is read.
import ./affixes { Affixes }
import ./words { Word }

// A lone letter is an initial or the label of a list's item, as in ሀ, ለ, ሐ, and not a name.
pub const min_name_size = 2

// The word begins with a listed prefix that has the position `at`, and leaves two letters or more
// for a name.
pub spec fn is_in_prefix(chars: [Char], affixes: Affixes, word: Word, at: Int) -> Bool {
  word.end <= chars.size and any prefix in affixes.prefixes {
    word.start <= at < word.start + prefix.size <= word.end - 2
      and prefix == chars[word.start..word.start + prefix.size]
  }
}

// Where the word's longest listed prefix ends, or else where the word starts.
pub fn prefix_end(chars: [Char], affixes: Affixes, word: Word) -> Size {
  claim word.start <= result <= word.end
  claim every at in word.start..word.end { is_in_prefix(chars, affixes, word, at) == (at < result) }

  letters = chars[word.start..word.end]
  var longest: Size = 0
  for prefix in affixes.prefixes {
    if prefix.size + min_name_size <= letters.size and letters.starts_with(prefix) {
      longest = max(longest, prefix.size)
    }
  }

  word.start + longest
}
