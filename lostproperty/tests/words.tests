// What's proved about searches and matches relies on the test of the words, so these try that
// against the ways in which a clerk could type each letter.
import json
import random
import ../helpers { as_version_2, day, empty_register, suzuki }
import ../lostproperty { Intake, Label, Loss, Register }

// Each row has the same letters, in full width and then in half width.
const alphabet: List<(Text, Text)> = [
  ("！ \u{ff02} ＃ ＄ ％ ＆ \u{ff07} （ ） ＊ ＋", `! " # $ % & ' ( ) * +`),
  ("－ ． \u{ff0f} ： ； ＜ ＝ ＞ ？ ＠", "- . / : ; < = > ? @"),
  ("［ \u{ff3c} ］ ＾ ＿ \u{ff40} \u{ff5b} ｜ \u{ff5d} ～", "[ \\ ] ^ _ ` \{ | } ~"),
  ("０ １ ２ ３ ４ ５ ６ ７ ８ ９", "0 1 2 3 4 5 6 7 8 9"),
  ("ａ ｂ ｃ ｄ ｅ ｆ ｇ ｈ ｉ ｊ ｋ ｌ ｍ", "a b c d e f g h i j k l m"),
  ("ｎ ｏ ｐ ｑ ｒ ｓ ｔ ｕ ｖ ｗ ｘ ｙ ｚ", "n o p q r s t u v w x y z"),
  ("。 「 」 ・ ー ァ ィ ゥ ェ ォ ャ ュ ョ ッ", "｡ ｢ ｣ ･ ｰ ｧ ｨ ｩ ｪ ｫ ｬ ｭ ｮ ｯ"),
  ("ア イ ウ エ オ カ キ ク ケ コ サ シ ス セ ソ", "ｱ ｲ ｳ ｴ ｵ ｶ ｷ ｸ ｹ ｺ ｻ ｼ ｽ ｾ ｿ"),
  ("タ チ ツ テ ト ナ ニ ヌ ネ ノ ハ ヒ フ ヘ ホ", "ﾀ ﾁ ﾂ ﾃ ﾄ ﾅ ﾆ ﾇ ﾈ ﾉ ﾊ ﾋ ﾌ ﾍ ﾎ"),
  ("マ ミ ム メ モ ヤ ユ ヨ ラ リ ル レ ロ ワ ヲ ン", "ﾏ ﾐ ﾑ ﾒ ﾓ ﾔ ﾕ ﾖ ﾗ ﾘ ﾙ ﾚ ﾛ ﾜ ｦ ﾝ"),
  ("ガ ギ グ ゲ ゴ ザ ジ ズ ゼ ゾ ダ ヂ ヅ デ ド", "ｶﾞ ｷﾞ ｸﾞ ｹﾞ ｺﾞ ｻﾞ ｼﾞ ｽﾞ ｾﾞ ｿﾞ ﾀﾞ ﾁﾞ ﾂﾞ ﾃﾞ ﾄﾞ"),
  ("バ ビ ブ ベ ボ パ ピ プ ペ ポ ヴ ヷ ヺ", "ﾊﾞ ﾋﾞ ﾌﾞ ﾍﾞ ﾎﾞ ﾊﾟ ﾋﾟ ﾌﾟ ﾍﾟ ﾎﾟ ｳﾞ ﾜﾞ ｦﾞ"),
]

data Letter { full: Text, half: Text }

const letters: List<Letter> = alphabet.flat_map(((full, half)) => {
  (fulls, halves) = (full.split(' ').list(), half.split(' ').list())
  List.filled_by(fulls.size, at => Letter { full: fulls[at], half: halves[at] })
})

// These are the letters that are easiest to confuse, and some that have only one form.
const close_letters: List<Letter> = [
  Letter { full: "ヒ", half: "ﾋ" },
  Letter { full: "ビ", half: "ﾋﾞ" },
  Letter { full: "ピ", half: "ﾋﾟ" },
  Letter { full: "ひ", half: "ひ" },
  Letter { full: "び", half: "び" },
  Letter { full: "ａ", half: "a" },
  Letter { full: "１", half: "1" },
  Letter { full: "①", half: "①" },
]

const separators: List<Text> = [" ", "\u{3000}", "、", "､", ",", "，"]

fn draw_letters(edit rng: random.Rng, from: [Letter], most: Size) -> List<Letter> {
  var drawn = List<Letter>()
  for _ in 0..=rng.below(most) { drawn.push(from[rng.below(from.size)]) }
  drawn
}

// Types each letter in either width, and A to Z in either case.
fn typed(edit rng: random.Rng, text: [Letter]) -> Text {
  var keys = ""
  for letter in text {
    for key in (if rng.below(2) == 0 { letter.full } else { letter.half }).chars {
      is_capital = key is 'a'..='z' | 'ａ'..='ｚ' and rng.below(2) == 0
      keys.push_char(
        if is_capital { Char.of(u32(Int(key) - 32)) else panic("it's A to Z") } else { key }
      )
    }
  }

  keys
}

// Whether a search finds a bag. A report has to agree, whether it comes before the find or after.
fn is_found(description: Str, words: Str) -> Bool {
  var register = empty_register()
  loss = Loss { category: "bag", on: day(0), words }
  _ = register.log_report(loss, suzuki, day(0))
  label = Label { category: "bag", description }
  _ = register.log_find(label, Intake { on: day(0), station: "Shibuya" })
  _ = register.log_report(loss, suzuki, day(0))

  found = register.search(loss, day(0))
  expect register.open_matches().size == 2 * found.size
  not found.is_empty()
}

test "each letter is found in either width, and isn't taken for another" {
  for letter in letters {
    expect is_found(letter.half, letter.full) and is_found(letter.full, letter.half)

    others = letters.filter(other => other != letter).map(other => other.full).join("")
    expect not is_found(others, letter.full) and not is_found(others, letter.half)
  }
}

test "any parts of a description find it, however they're typed and separated" (seed: u64) {
  var rng = random.new(seed), words = ""
  description = draw_letters(edit rng, each(letters, close_letters), 12)
  for _ in 0..3 {
    start = rng.below(description.size)
    words.add(typed(edit rng, description[start..].first_items(rng.below(5))))
    words.add(separators[rng.below(separators.size)])
  }

  expect is_found(typed(edit rng, description), words)
}

test "a word finds the same objects however it's typed" (seed: u64) {
  var rng = random.new(seed)
  description = typed(edit rng, draw_letters(edit rng, close_letters, 12))
  word = draw_letters(edit rng, close_letters, 3)

  expect is_found(description, typed(edit rng, word))
    == is_found(description, typed(edit rng, word))
}

test "a full-width description is found only by letters that it has in that order" (seed: u64) {
  var rng = random.new(seed)
  description = draw_letters(edit rng, close_letters, 12).map(letter => letter.full).join("")
  word = draw_letters(edit rng, close_letters, 3)

  expect is_found(description, typed(edit rng, word))
    == description.contains(word.map(letter => letter.full).join(""))
}

test "what's copied from a description finds it, even if that parts a letter from its mark" (
  seed: u64,
) {
  var rng = random.new(seed)
  keys = "ﾋヒビひびﾞﾟ゛゜\u{3099}\u{309a}aＡ,、".char_list()
  description = List.filled_by(6, _ => "{keys[rng.below(keys.size)]}")

  for start in 0..description.size {
    for end in start..=description.size {
      expect is_found(description.join(""), description[start..end].join(""))
    }
  }
}

// The older register is made with numbers for its reports' words, which no description has.
test "an older register gains just the matches that it would have if it were logged today" (
  seed: u64,
) {
  var rng = random.new(seed), current = empty_register(), older = empty_register()
  var all_words = List<Text>()
  for at in 0..12 {
    words = typed(edit rng, draw_letters(edit rng, close_letters, 3)) + separators[rng.below(6)]
    all_words.push(if rng.below(4) == 0 { "、" } else { words })
    loss = Loss {
      category: categories[rng.below(categories.size)],
      on: day(-rng.below(17)),
      station: if rng.below(4) == 0 { "Meguro" } else { none },
    }

    on = day(rng.below(12))
    id = current.log_report(Loss { ..loss, words: all_words[at] }, suzuki, on)
    _ = older.log_report(Loss { ..loss, words: "<{at}>" }, suzuki, on)
    if rng.below(6) == 0 {
      current.close_report(id, on)
      older.close_report(id, on)
    }
  }

  log_drawn_finds(edit current, seed)
  log_drawn_finds(edit older, seed)
  expect older.open_matches().is_empty()

  var saved = as_version_2(older)
  for at, words in all_words { saved = saved.replace("<{at}>", words) }
  expect json.decode_saved<Register>(saved) == current
}

const categories: List<Text> = ["bag", "wallet"]

fn log_drawn_finds(edit register: Register, seed: u64) {
  var rng = random.new(~seed)
  for _ in 0..6 {
    on = day(rng.below(3) - 2)
    tag = register.log_find(draw_label(edit rng), Intake { on, station: "Shibuya" })
    _ = register.log_content(tag, draw_label(edit rng), on)
  }
}

fn draw_label(edit rng: random.Rng) -> Label {
  description = typed(edit rng, draw_letters(edit rng, close_letters, 12))
  Label { category: categories[rng.below(categories.size)], description }
}
