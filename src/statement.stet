// Reads one line of a yard file, a word at a time.
import ./units { Meters, figure }

// What's wrong with a yard file. There's no line number if no one line is at fault.
pub data Mistake { line_number: Int?, message: Text }

pub type Statement { pub readonly line_number: Int, words: List<Text>, position: Size = 0 }

// A # starts a comment.
pub fn Statement.new(line_number: Int, line: Str) -> Statement {
  (content, _) = line.cut('#')
  statement = Statement { line_number, words: content.words().map(word => Text(word)) }
  for word in statement.words {
    if word.char_list().any(c => c.is_unsafe_to_print()) {
      fail statement.mistake("the line has a control character")
    }
  }

  statement
}

pub fn Statement.mistake(self, message: Str) -> Mistake {
  Mistake { line_number: @line_number, message }
}

// Says what should have been in place of the next word.
pub fn Statement.expected(self, what: Str) -> Mistake {
  word = @words.get(@position) else return @mistake("expected {what}, but the line ends")
  @mistake("expected {what}, but found '{word}'")
}

pub fn Statement.is_done(self) -> Bool { @position == @words.size }

pub fn Statement.finish(self) {
  if not @is_done() { fail @expected("the end of the line") }
}

// Takes the next word, which `convert` has to accept.
pub fn Statement.value<T: Owned>(edit self, what: Str, convert: fn(Str) -> T?) -> T {
  word = @words.get(@position) else fail @expected(what)
  value = convert(word) else fail @expected(what)
  @position += 1
  value
}

pub fn Statement.word(edit self, what: Str) -> Text { @value(what, word => some(Text(word))) }

pub fn Statement.rest(edit self, what: Str) -> Text {
  var text = @word(what)
  while not @is_done() { text.add(" {@word(what)}") }
  text
}

// Takes the next word only if it's this one.
pub fn Statement.accept(edit self, keyword: Str) -> Bool {
  if @is_done() or @words[@position] != keyword { return false }
  @position += 1
  true
}

pub fn Statement.keyword(edit self, keyword: Str) {
  if not @accept(keyword) { fail @expected("'{keyword}'") }
}

pub fn Statement.meters(edit self, low: Meters, high: Meters) -> Meters {
  @value("meters from {figure(low)} to {figure(high)}, with at most 3 decimals", word => {
    distance = try Meters.read(word)
    if low <= distance <= high { some(distance) } else { none }
  })
}

// Reads degrees, or a slope such as 1:10, and returns radians.
pub fn Statement.angle(edit self, low: F64, high: F64) -> F64 {
  @value("an angle from {low} to {high} degrees, such as 7.5 or 1:10", word => {
    degrees = try read_degrees(word)
    if low <= degrees <= high { some(degrees.to_radians()) } else { none }
  })
}

fn read_degrees(word: Str) -> F64? {
  digits = word.strip_prefix("1:") else return word.to_float()
  run = try digits.to_float()
  if run > 0.0 and run.is_finite() { (1.0 / run).atan().to_degrees() } else { none }
}
