// Finds where to send a message. A contact is kept as she typed it, and may have anything in it.
import unicode
import server/account

// The marks that can be inside an address. Any other comes between two words.
const address_marks = "@.+-_'’%&=#!$*^~"

fn words_in(contact: Str) -> List<Str> {
  unicode.split_where(contact, c => {
    c.is_space() or (unicode.is_punctuation_or_symbol(c) and not address_marks.contains("{c}"))
  })
}

// Quotes, a full stop and the unseen marks of pasted text can cling to an address.
pub fn email_in(contact: Str) -> Text? {
  words_in(contact)
    .map(
      word => Text(
        unicode.trim_where(word, c => not unicode.is_word_char(c) and c is not '@' | '_' | '+')
      )
    )
    .first_where(word => account.is_email(word))
}

// What's left without any handle, such as "@anadiaz". It may still not be a phone number.
pub fn number_in(contact: Str) -> Text? {
  var rest = Text(contact)
  for word in words_in(contact) {
    // A comma keeps the numbers on either side from being run together.
    if word.has('@') { rest = rest.replace_first(word, ",") }
  }

  number = rest.trim_chars(ascii_set(" ,;/"))
  if number.is_empty() { none } else { Text(number) }
}

expect number_in("@ana / (202) 555-0114") == "(202) 555-0114"
expect number_in("555 0114 @ana 555 0115") == "555 0114 , 555 0115"
expect number_in(each("", "@ana")) is none
