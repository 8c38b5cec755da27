// Why a pick leaves the report sounding as it did.
part of harmonize

proof fn respelling_keeps_the_sound(
  chars: [Char],
  affixes: Affixes,
  reading: Reading,
  spelling: [Char],
  at: Size,
  now: Char,
) {
  require is_reading_of(chars, affixes, reading, spelling.map(char => sound_of(char)))
  require reading.name_start <= at < reading.name_end
  require is_respelled(chars, affixes, reading, spelling, at, now)

  claim sound_of(now) == sound_of(chars[at])

  sixth_form_carries_the_sound(chars[at], spelling[at - reading.name_start], now)
}
