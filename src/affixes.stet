// The prefixes and suffixes that grouping looks past.
import ./encoding { byte_order_mark }
import ./letters { Letters }
import ./words { is_whole_word }

pub data Affixes {
  prefixes: List<Letters> = usual_prefixes,
  suffixes: List<Letters> = usual_suffixes,
  uses_suffixes: Bool = false,  // the officer's switch
}

pub fn Affixes.with_suffixes(self) -> Affixes { Affixes { ..self, uses_suffixes: true } }

// The prepositions that are written as part of the next word, and their forms with የ for "each".
const usual_prefixes: List<Letters> =
  "የ በ ለ ከ ወደ ስለ እንደ እስከ በየ ለየ ከየ የየ".words().map(word => word.char_list())

// The endings for an object, "and" and "also", alone and after those for "the" and the plural.
const usual_suffixes: List<Letters> =
  "ን ና ም ንና ንም ው ውን ውና ውም ዎች ዎችን ዎችና ዎችም ኡ ኡን ኡና ኡም ኦች ኦችን ኦችና ኦችም".words()
    .map(word => word.char_list())

pub type Kind = prefix | suffix
pub data NotAnAffix { kind: Kind, entry: Text }

// Reads a list of prefixes or suffixes that are separated by spaces or line breaks.
pub fn parse(list: Str, kind: Kind) -> List<Letters> {
  var entries = List<Letters>()
  for entry in list.trim_prefix(byte_order_mark).words() {
    letters = entry.char_list()
    if not is_whole_word(letters, 0, letters.size) { fail NotAnAffix { kind, entry } }
    entries.push_unique(letters)
  }

  entries
}

expect parse("\u{feff}የ በ\r\nእነ\n\nየ", :prefix) == [['የ'], ['በ'], ['እ', 'ነ']]
expect parse("", :prefix).is_empty()
expect parse("የ, በ", :prefix) fails NotAnAffix { kind: :prefix, entry: "የ," }
expect parse(each("የ\u{200e}", "\u{200c}የ"), :prefix) fails NotAnAffix { .. }
