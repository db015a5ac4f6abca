// A typed line, split into words once. It keeps what stood between them, for the commands that go
// by punctuation, signs or other alphabets.
import unicode

const word_bytes = ascii_set_where(byte => byte.is_letter() or byte.is_digit())
const clause_ends = ascii_set(",:;.?!")

// Editors and other keyboards have their own plus and minus signs.
const signs: List<Text> = ["+", "-", "−", "–", "＋", "－"]

pub type Line {
  pub readonly words: List<Text>,  // the runs of ASCII letters and digits, in lower case
  gaps: List<[u8]>,                // what came before each word, and then what came after the last
} where gaps.size == words.size + 1

pub fn Line.new(typed: [u8]) -> Line {
  var words = List<Text>(), gaps = List<[u8]>(), rest = typed
  while rest.find_in(word_bytes) is some(start) {
    end = rest.skip(start, word_bytes)
    word = rest[start..end].utf8() else panic("a word is ASCII")
    gaps.push(rest[..start])
    words.push(word.lower_ascii())
    rest = rest[end..]
  }

  gaps.push(rest)
  Line { words, gaps }
}

// Returns how many words come before the last comma, if there is one.
pub fn Line.last_comma(self) -> Int? { @gaps.find_last_where(gap => gap.has(',')) }

pub fn Line.clauses(self) -> List<[Text]> {
  var clauses = List<[Text]>(), start = 0
  for end in 1..=@words.size {
    if end == @words.size or @gaps[end].find_in(clause_ends) is not none {
      clauses.push(@words[start..end])
      start = end
    }
  }

  clauses
}

pub fn Line.has_sign_before(self, at: Int) -> Bool { signs.any(sign => @gaps[at].contains(sign)) }

// A hyphen that joins this word to the next doesn't count.
pub fn Line.has_sign_after(self, at: Int) -> Bool {
  @gaps[at + 1] is not ['-'] and @has_sign_before(at + 1)
}

// Bytes that aren't UTF-8 are read as U+FFFD, and may be letters in some other encoding.
fn separates_words(c: Char) -> Bool {
  c != '\u{fffd}'
    and (unicode.is_punctuation_or_symbol(c)
      or c.is_space()
      or unicode.category(c) is :control | :format
      or (unicode.is_default_ignorable(c) and not unicode.is_letter(c)))
}

// If some word isn't all ASCII, such as "не" or "forêt", returns the words before the first of
// them.
pub fn Line.words_before_foreign(self) -> [Text]? {
  at = try @gaps.find_where(gap => {
    not gap.is_ascii() and not gap.utf8_lossy().chars.all(c => separates_words(c))
  })

  // The "for" of "forêt" is among the words, but is no word by itself.
  is_attached =
    at > 0 and @gaps[at].utf8_lossy().chars.first() is some(c) and not separates_words(c)
  if is_attached { @words[..at - 1] } else { @words[..at] }
}
