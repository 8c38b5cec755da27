// What the claims about groups and picks need to know of `sound_of`.
part of sounds

pub proof fn sound_of_matches_the_rule(a: Char, b: Char) {
  claim (sound_of(a) == sound_of(b)) == match_in_a_name(a, b)
}

// A letter that takes the consonant of one that sounds like its sixth form keeps its own sound.
pub proof fn sixth_form_carries_the_sound(was: Char, picked: Char, now: Char) {
  claim if sound_of(sixth_form(was)) == sound_of(picked)
      and letter_of(now) is some(Letter { consonant, vowel })
      and letter_of(picked)?.consonant == some(consonant)
      and letter_of(was)?.vowel == some(vowel) {
    sound_of(now) == sound_of(was)
  }
}
