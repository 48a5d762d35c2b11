fn page_of(words: Str, width: Width) -> Page {
  var transcript = Transcript.new()
  for index, char in words.char_list() {
    transcript.insert(Place { turn: 0, index }, :letter(char))
  }

  Page.new(transcript, width)
}

test "a turn wraps between words" {
  words = "so could you tell me a little about how you came to live here"
  expect page_of(words, 45).text() == """
    1 INT: so could you tell me a little about
           how you came to live here

    """
  expect page_of(words, 80).text() == "1 INT: {words}\n"
}

test "a word that no line can hold is broken at the margin" {
  expect page_of("a {"m".repeat(40)}", 45).text() == "1 INT: a {"m".repeat(36)}\n       mmmm\n"
}

test "wide letters take two columns, and accents none" {
  expect page_of("話".repeat(20), 46).text() == "1 INT: {"話".repeat(19)}\n       話\n"
  expect page_of("e\u{301}".repeat(38), 45).rows.size == 1
}
