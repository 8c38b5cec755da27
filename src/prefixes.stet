// The prefixes that grouping looks past.
import ./groups { Letters }

// The prepositions that are written as part of the next word, and their forms with የ for "each".
pub const usual_prefixes: List<Letters> =
  "የ በ ለ ከ ወደ ስለ እንደ እስከ በየ ለየ ከየ የየ".words().map(word => word.char_list())
