// When two addresses are one account's, and when two names are one person's.
import unicode

// Two addresses are one account's if they have the same key. Accounts tell a long s and a Kelvin
// sign from the letters that they look like, so those are swapped for what no address can hold.
pub fn key_of(email: Str) -> Text {
  if email.is_ascii() { return email.lower_ascii() }  // A plan asks for each key many times.
  marked = email.replace("\u{17f}", "<s>").replace("\u{212a}", "<k>")
  unicode.nfc(unicode.fold_simple(unicode.nfc(marked)))
}

// Whether two names differ by no more than capitals. "WEISS" is "Weiß", though "Weiss" isn't.
pub fn is_same_name(one: Str, other: Str) -> Bool {
  (a, b) = (unicode.nfc(unicode.trim(one)), unicode.nfc(unicode.trim(other)))
  unicode.equals_no_case(a, b) or unicode.upper(a) == b or a == unicode.upper(b)
}
