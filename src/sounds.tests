import ./encoding { text_of }
import ./model

fn alike(char: Char) -> Text { text_of(same_sounding(char)) }

test alike {
  'ሐ' => "ሀሐኀ"
  'ሥ' => "ሥስ"
  'ዓ' => "ኣዓ"
  'ጾ' => "ጾፆ"
  'ኋ' => "ሗኋ"
  'ኸ' => "ኸ"
  'ለ' => "ለ"
  'x' => "x"
}

test "a letter has the sound of just those that the model lists with it" {
  block = List.filled_by(0x180, n => Char.of(u32(0x1200 + n)) else panic("it's in the block"))
  sounds = block.map(char => sound_of(char))
  for at, char in block {
    expect same_sounding(char).all(other => sound_of(other) == sounds[at])
    expect same_sounding(char) == model.alike(char).sorted()
    expect model.matching(char).all(other => sound_of(other) == sounds[at])
    expect sounds.count(sound => sound == sounds[at]) == model.matching(char).size
  }
}
