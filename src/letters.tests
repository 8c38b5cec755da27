// The alphabet as a school chart has it. Each row has its seven plain letters, and then its rounded
// ones, starting with wa.
const chart = """
  ሀሁሂሃሄህሆ ለሉሊላሌልሎሏ ሐሑሒሓሔሕሖሗ መሙሚማሜምሞሟ ሠሡሢሣሤሥሦሧ ረሩሪራሬርሮሯ
  ሰሱሲሳሴስሶሷ ሸሹሺሻሼሽሾሿ ቀቁቂቃቄቅቆቋቈቊቌቍ በቡቢባቤብቦቧ ቨቩቪቫቬቭቮቯ ተቱቲታቴትቶቷ
  ቸቹቺቻቼችቾቿ ኀኁኂኃኄኅኆኋኈኊኌኍ ነኑኒናኔንኖኗ ኘኙኚኛኜኝኞኟ አኡኢኣኤእኦኧ ከኩኪካኬክኮኳኰኲኴኵ
  ኸኹኺኻኼኽኾዃዀዂዄዅ ወዉዊዋዌውዎ ዐዑዒዓዔዕዖ ዘዙዚዛዜዝዞዟ ዠዡዢዣዤዥዦዧ የዩዪያዬይዮ
  ደዱዲዳዴድዶዷ ጀጁጂጃጄጅጆጇ ገጉጊጋጌግጎጓጐጒጔጕ ጠጡጢጣጤጥጦጧ ጨጩጪጫጬጭጮጯ ጰጱጲጳጴጵጶጷ
  ጸጹጺጻጼጽጾጿ ፀፁፂፃፄፅፆ ፈፉፊፋፌፍፎፏ ፐፑፒፓፔፕፖፗ
  """

test "the rows and columns are those of the chart" {
  rows = chart.words().list()
  expect rows.size == Consonant.all.size
  for at, consonant in Consonant.all {
    expect Vowel.all.filter_map(vowel => Letter { consonant, vowel }.char()) == rows[at].char_list()
  }
}

test with_vowel {
  'ሰ', :o  => 'ሶ'
  'ኳ', :i  => 'ኪ'
  'ከ', :wa => 'ኳ'
  'ለ', :wa => 'ሏ'
  'ለ', :we => none
  'ሀ', :wa => none
  '።', :a  => none
}

test with_consonant {
  'ሴ', :sz => 'ሤ'
  'ሏ', :g  => 'ጓ'
  'ኰ', :l  => none
  'x', :l  => none
}

// These lie between Amharic's rows, and belong to Tigrinya, Oromo and other languages.
expect letter_of(each('ቐ', 'ዸ', 'ጘ', 'ሇ', 'ኯ', 'ፘ')) is none
