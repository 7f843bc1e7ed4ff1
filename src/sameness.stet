// When two titles, or two names, count as the same.
import unicode
import ../share/details { rough_key }

// Two have the same key if they differ only in capitals, accents or the amount of space around
// words.
pub fn key_of(text: Str) -> Text { rough_key(unicode.name_key(text)) }

expect key_of(each(" ALEX   ROY ", "Álex Röy", "A\u{301}lex\u{a0}Roy\u{2028}")) == "alex roy"
expect key_of("Ɫ") == key_of("ɫ") and key_of("が") == key_of("か\u{3099}")
expect key_of(each("AlexRoy", "Alex Roy 2", "Alex-Roy")) != key_of("Alex Roy")
