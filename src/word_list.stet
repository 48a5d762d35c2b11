// The words that a listener says, such as "mm" and "yeah".
import unicode

pub const starting_words = "mm hm hmm mhm uh huh oh ah yeah yep right okay ok"

// `text` has the words as they were typed, with a space between each two.
pub type WordList { pub readonly text: Text, keys: Set<Text> }

// Whether a character is part of a word. An accent or a vowel sign is if its letter is.
pub fn is_in_word(char: Char, follows_word: Bool) -> Bool {
  unicode.is_letter(char)
    or unicode.is_digit(char)
    or (follows_word
      and unicode.category(char) is :nonspacing_mark | :spacing_mark | :enclosing_mark)
}

// Takes the words of any text, and drops what's between them.
pub fn WordList.of(typed: Str) -> WordList {
  var spaced = "", follows_word = false
  for char in typed.chars {
    follows_word = is_in_word(char, follows_word)
    spaced.push_char(if follows_word { char } else { ' ' })
  }

  words = spaced.words().list()
  WordList { text: words.join(" "), keys: Set.of(words.map(word => unicode.name_key(word))) }
}

pub fn WordList.starting() -> WordList { WordList.of(starting_words) }

pub fn WordList.has(self, word: [Char]) -> Bool {
  var text = ""
  for char in word { text.push_char(char) }
  @keys.has(unicode.name_key(text))
}

test "a list has the runs of letters and digits that it's given" {
  expect WordList.of(" ja,genau!  Mm-hm ((b4))").text == "ja genau Mm hm b4"
  expect WordList.of("हाँ, si\u{301} \u{301}").text == "हाँ si\u{301}"
  expect WordList.of(each("", " ... ")).text == ""
}

test "a word is found whatever its case, and however its accents were typed" {
  words = WordList.of("Äh sí ΣΑΦΏΣ")
  expect words.has(each("äH", "SI\u{301}", "σαφώς").char_list())
  expect not words.has(each("ah", "si", "ä", "äh sí", "").char_list())
}

test "a list that's offered for editing and left alone stays the same" (typed: Text) {
  words = WordList.of(typed)
  expect WordList.of(words.text) == words
}
