test key_of {
  "Twain, Mark, 1835-1910." => "twain mark 1835 1910"
  "  O'Brien’s  "           => "o brien s"
  "Émile ZOLA"              => "emile zola"
  "E\u{301}mile"            => "emile"
  "Łódź Straße Søren"       => "lodz strasse soren"
  "ﬁn de siè\u{ad}cle"      => "fin de siecle"
  "Толстой, Лев"            => "толстой лев"
  "Tolʹstoĭ Saʻdī"          => "tolstoi sadi"
  "源氏物語 vol.2"          => "源 氏 物 語 vol 2"
  "प्रेमचंद"                   => "प्रेमचंद"
  "?!"                      => ""
}

test "headings file word by word" {
  expect ["New York", "new-york times", "Newark"].map(heading => key_of(heading)).is_sorted()
}

test "no word is empty or holds a space" (text: Text) {
  expect words_of(text).all(word => not word.is_empty() and not word.has(' '))
}
