// A typed line, split into words once. It keeps what stood between them, for the commands that go
// by punctuation, signs or other alphabets.
import unicode

const word_bytes = ascii_set_where(byte => byte.is_letter() or byte.is_digit())
const clause_ends = ascii_set(",:;.?!")

// Editors and other keyboards have their own plus and minus signs.
const signs: List<Text> = ["+", "-", "−", "–", "＋", "－"]

// The words are the runs of ASCII letters and digits.
pub type Line { typed: [u8], pub readonly words: List<Str>, starts: List<Size> }
  where starts.size == words.size

pub fn Line.new(typed: [u8]) -> Line {
  var words = List<Str>(), starts = List<Size>(), start = 0
  for end in 0..=typed.size {
    if end < typed.size and word_bytes.has(typed[end]) { continue }
    if start < end {
      words.push(typed[start..end].utf8() else panic("a word is ASCII"))
      starts.push(start)
    }

    start = end + 1
  }

  Line { typed, words, starts }
}

// Returns what stood before this word. One gap more comes after the last word.
fn Line.gap(self, at: Int) -> [u8] {
  from = if at == 0 { 0 } else { @starts[at - 1] + @words[at - 1].size }
  to = if at == @words.size { @typed.size } else { @starts[at] }
  @typed[from..to]
}

// Returns how many words come before the last comma, if there is one.
pub fn Line.last_comma(self) -> Int? {
  comma = try @typed.find_last(',')
  @starts.partition_point(start => start < comma)
}

pub fn Line.clauses(self) -> List<[Str]> {
  var clauses = List<[Str]>(), start = 0
  for end in 1..=@words.size {
    if end == @words.size or @gap(end).find_in(clause_ends) is not none {
      clauses.push(@words[start..end])
      start = end
    }
  }

  clauses
}

pub fn Line.has_sign_before(self, at: Int) -> Bool {
  gap = @gap(at)
  not gap.all(byte => byte == ' ') and signs.any(sign => gap.contains(sign))
}

// A hyphen that joins this word to the next doesn't count.
pub fn Line.has_sign_after(self, at: Int) -> Bool {
  @gap(at + 1) is not ['-'] and @has_sign_before(at + 1)
}

// Bytes that aren't UTF-8 are read as U+FFFD, and may be letters in some other encoding.
fn separates_words(c: Char) -> Bool {
  c != '\u{fffd}'
    and (unicode.is_punctuation_or_symbol(c)
      or c.is_space()
      or unicode.category(c) is :control | :format
      or (unicode.is_default_ignorable(c) and not unicode.is_letter(c)))
}

// If some word isn't all ASCII, such as "не" or "forêt", returns the words before the first such.
pub fn Line.words_before_foreign(self) -> [Str]? {
  for at in 0..=@words.size {
    if @gap(at).is_ascii() { continue }

    // The "for" of "forêt" is among the words, but is no word by itself.
    var is_attached = at > 0
    for c in @gap(at).utf8_lossy().chars {
      if not separates_words(c) {
        return if is_attached { @words[..at - 1] } else { @words[..at] }
      }

      is_attached = false
    }
  }

  none
}
