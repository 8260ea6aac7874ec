// Finds a passenger's words in a description, whichever width and case either was typed in.
import unicode

// Whether each of the words occurs somewhere in a description. It may be inside a longer one, since
// Japanese is written without spaces.
internal fn has_words(description: Str, words: Str) -> Bool {
  Words(words).are_in(Description(description))
}

// A passenger's words, each in plain form.
internal type Words { internal readonly plain: List<Text> }

internal fn Words.new(typed: Str) -> Words {
  var plain = ""
  for letter in typed.chars { add_plain_form(edit plain, letter) }
  Words { plain: plain.split(' ').filter(word => not word.is_empty()).map(word => copy word) }
}

internal fn Words.are_in(self, description: Description) -> Bool {
  @plain.all(word => description.has(word))
}

// A description in plain form, and the offsets in that at which each typed character ends.
internal type Description { internal readonly plain: Text, ends: List<Size> }

internal fn Description.new(typed: Str) -> Description {
  var plain = "", ends = List<Size>()
  for letter in typed.chars {
    add_plain_form(edit plain, letter)
    ends.push(plain.size)
  }

  Description { plain, ends }
}

// A word can't end inside a typed character, so カート isn't in カード. It is in ｶｰﾄﾞ, as ｶｰﾄ is.
fn Description.has(self, word: Str) -> Bool {
  @plain.contains(word) and @ends.any(end => @plain.bytes.first_items(end).ends_with(word))
}

// Plain form is Unicode's NFKD for just the characters that have two widths, so ビ and ﾋﾞ both
// become ヒ and a mark. A to Z become lower case, and whatever separates words becomes a space.
fn add_plain_form(edit plain: Text, letter: Char) {
  match letter {
    '\u{3000}' | '、' | '､' | ',' | '，' => plain.push(' ')
    '゛' => plain.push_char('\u{3099}')
    '゜' => plain.push_char('\u{309a}')
    'ァ'..='ヺ' => plain.add(plain_katakana[Int(letter) - Int('ァ')])
    '！'..='～' => plain.add(plain_full_width[Int(letter) - Int('！')])
    '｡'..='ﾟ' => plain.add(plain_half_width[Int(letter) - Int('｡')])
    else => plain.push_char(letter.lower_ascii())
  }
}

// These are worked out as the program is built, since a search reads every description.
const plain_katakana: List<Text> = plain_forms('ァ', 'ヺ')
const plain_full_width: List<Text> = plain_forms('！', '～')
const plain_half_width: List<Text> = plain_forms('｡', 'ﾟ')

fn plain_forms(first: Char, last: Char) -> List<Text> {
  var forms = List<Text>()
  for code in Int(first)..=Int(last) {
    if Char.of(u32(code)) is some(letter) { forms.push(unicode.nfkd("{letter}").lower_ascii()) }
  }

  forms
}

test has_words {
  "Blue folding umbrella", "UMBRELLA blue"    => true
  "Blue folding umbrella", "old"              => true
  "Blue folding umbrella", "blue golf"        => false
  "Blue folding umbrella", "blue\tfolding"    => false
  "Blue folding umbrella", ""                 => true
  "Blue folding umbrella", " \u{3000} "       => true
  "青い折りたたみ傘", " 傘\u{3000}青  たたみ" => true
  "青い折りたたみ傘", "青傘"                  => false
  "Étui", "étui"                              => false
  "Étui", "e"                                 => false
  "ＪＲ pass", "ｊｒ"                         => true
  "カード", "カート"                          => false
  "ｶｰﾄﾞ", "ｶｰﾄ"                               => true
  "ｶｰﾄﾞ", "カート"                            => true
  "カード カート", "ｶｰﾄ"                      => true
  "ヒ゛ンとハ゜ン", "ﾋﾞﾝ ﾊﾟﾝ"                 => true
}
