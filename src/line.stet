// Reads the words of one line. Keywords are the same in any case.
import scan
import ./amount { Amount }

// What's wrong with a line, in words for its author.
pub data Mistake { message: Text }

pub fn Mistake.new(take message: Text) -> Mistake { Mistake { message } }

pub const too_many_digits = "a number here has too many digits to work with exactly"

// `things` is "rules" or "units", and each statement is its place and its text.
pub fn circle_of(things: Str, statements: [(Str, Str)]) -> Mistake {
  lines = statements.map(((place, text)) => "\n  {place}: {text}")
  Mistake("these {things} go round in a circle:{lines.join("")}")
}

pub const rule_verbs: List<Text> = ["needs", "need", "uses", "use", "burns"]
pub const stock_verbs: List<Text> = ["has", "have"]

// A name can have several words, so these words end it and can't be part of it.
const reserved: List<Text> = rule_verbs + stock_verbs + ["per", "for", "if", "with"]

pub type Line { scanner: scan.Scanner }

pub fn Line.new(text: Str) -> Line { Line { scanner: scan.new(text) } }

pub fn Line.rest(self) -> Str { @scanner.rest.trim() }

// Reads up to the next space, comma or colon.
pub fn Line.word(edit self) -> Text { @run_of(c => not c.is_space() and c != ',' and c != ':') }

pub fn Line.run_of(edit self, accepts: fn(Char) -> Bool) -> Text {
  _ = @scanner.skip_to_token()
  @scanner.eat_chars_while(accepts)
}

pub fn Line.peek_word(self) -> Text {
  var ahead = copy self
  ahead.word()
}

// Consumes some keywords, such as "sold by the", if they all come next.
pub fn Line.eat(edit self, keywords: Str) -> Bool {
  var ahead = copy self
  for keyword in keywords.words() {
    if not ahead.word().equals_no_case_ascii(keyword) { return false }
  }

  self = ahead
  true
}

pub fn Line.eat_mark(edit self, mark: Str) -> Bool { @scanner.eat_token(mark) }

// Reads words up to a reserved word, a comma or a colon. `what` is for the error if there are none.
pub fn Line.phrase(edit self, what: Str) -> Text {
  var words = List<Text>()
  loop {
    next = @peek_word()
    if next.is_empty() or reserved.has(next.lower_ascii()) { break }
    words.push(@word())
  }

  if words.is_empty() { fail @expected(what) }
  words.join(" ")
}

// Reads phrases with commas between them.
pub fn Line.phrases(edit self, what: Str) -> List<Text> {
  var phrases: List<Text> = [@phrase(what)]
  while @eat_mark(",") { phrases.push(@phrase(what)) }
  phrases
}

pub fn Line.expect_end(self) {
  if not @rest().is_empty() { fail @expected("the end of the line") }
}

pub fn Line.expected(self, what: Str) -> Mistake {
  found = if @rest().is_empty() { "the end of the line" } else { "\"{@rest()}\"" }
  Mistake("expected {what}, but found {found}")
}

// Splits "60 g flour" or "60g flour" into its number and the rest. A phrase such as "a stove" or
// "stove" has the number 1.
pub fn split_number(phrase: Str) -> (Amount, Text) {
  var line = Line(phrase)
  digits = line.run_of(c => c is '0'..='9' | '.' | '/')
  if digits.is_empty() { return (amount.whole(1), without_article(phrase)) }

  number = amount.parse(digits) else fail Mistake(
    "can't read the number {digits}: write one like 3, 0.25 or 1/3, of up to 18 digits"
  )
  (number, line.rest())
}

pub fn without_article(phrase: Str) -> Str {
  (first, some(rest)) = phrase.cut(' ') else return phrase
  if first.lower_ascii() is "a" | "an" | "the" | "each" { rest } else { phrase }
}
