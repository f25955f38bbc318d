// Splits one line of a plan into words, and hands them out in order.

// What's wrong with a line, for the plan's author to read.
pub data Mistake { message: Text }

pub type Words { words: List<Str>, taken: Size = 0 }

const blank = ascii_set(" \t\r")
const word_end = ascii_set(" \t\"#")

// Double quotes make one word of several. Outside them, # begins a comment.
pub fn Words.new(line: Str) -> Words fails Mistake {
  var words = List<Str>(), rest = line.trim_chars(blank)

  // An editor would show what follows as another line, but a comment here would hide it.
  if rest.chars.any(c => c is '\u{b}' | '\u{c}' | '\r' | '\u{85}' | '\u{2028}' | '\u{2029}') {
    fail Mistake { message: "a line has to end with LF or CR LF" }
  }

  while not rest.is_empty() and not rest.starts_with("#") {
    decreases rest.size

    if rest.strip_prefix("\"") is some(quoted) {
      (word, after) = quoted.cut('"')
      words.push(word)
      rest = after else fail Mistake { message: "a quote isn't closed" }
    } else {
      end = rest.find_in(word_end) else rest.size
      word = rest[..end]

      // It was surely meant as a quote, but would become part of a name.
      if word.chars.any(c => c is '“' | '”' | '„') {
        fail Mistake { message: "`{word}` has a curly quote, so use straight quotes (\") instead" }
      }

      // A no-break space could be meant as part of a name, or as the end of one.
      if word.chars.any(c => c.is_space()) {
        fail Mistake { message: "`{word}` has an unusual space, which is only allowed in quotes" }
      }

      words.push(word)
      rest = rest[end..]

      // This could be meant as part of the name, and a comment would hide the rest of the line.
      if rest.starts_with("#") {
        fail Mistake {
          message: "a # touches `{word}`, so put the name in quotes or a space before the comment",
        }
      }
    }

    rest = rest.trim_chars(blank)
  }

  Words { words }
}

pub fn Words.is_done(self) -> Bool { @taken >= @words.size }

// Takes the next word. `wanted` says what it should be, in case the line has ended.
pub fn Words.next(edit self, wanted: Str) -> Text fails Mistake {
  word = @words.get(@taken)
    else fail Mistake { message: "expected {wanted} at the end of the line" }
  @taken += 1
  word
}

// Takes the next word only if it's this keyword.
pub fn Words.accept(edit self, keyword: Str) -> Bool {
  if @words.get(@taken) != keyword { return false }
  @taken += 1
  true
}

pub fn Words.demand(edit self, keyword: Str) fails Mistake {
  word = @next("`{keyword}`")
  if word != keyword {
    fail Mistake { message: "expected `{keyword}`, but found `{word}`" }
  }
}

pub fn Words.demand_end(self) fails Mistake {
  if @words.get(@taken) is some(word) {
    fail Mistake { message: "expected the end of the line, but found `{word}`" }
  }
}
