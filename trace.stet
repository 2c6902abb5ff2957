// The trace format, in which each line records one event on the bus. README.md describes it.
import unicode

const name_characters = ascii_set_where(c => c.is_letter() or c.is_digit() or c is '_' | '-' | '.')

// The content is whatever the recorder wrote to tell this frame from others.
pub data Frame { sender: Text, content: Text, errors_at: Set<Text> = Set() }

// A stretch of bits has its length. A frame can change every node at once, so its changes share it.
internal type Event = frame(Frozen<Frame>) | recessive(Size) | dominant(Size)

// What's wrong with a line. A case that holds text has the word that's at fault.
pub type Mistake =
  | not_text
  | unknown_event(Text)
  | incomplete
  | bad_name(Text)
  | run_together(Text)  // a node's name that ends as a stretch's line begins
  | bad_count(Text)
  | unexpected(Text)
  | too_long(Size)  // the limit, in bytes

pub data BadLine { line: Size, mistake: Mistake }

BadLine is Shown {
  fn text(self) -> LogLine {
    match @mistake {
      :not_text => "line {@line}: it has a control character, or isn't UTF-8"
      :unknown_event(word) => "line {@line}: expected frame, recessive or dominant, not {word}"
      :incomplete => "line {@line}: it ends too soon"
      :bad_name(word) => "line {@line}: {word} isn't a name of ASCII letters, digits, _, - and ."
      :run_together(word) =>
        "line {@line}: {word} isn't a node's name, so two lines may have run together"
      :bad_count(word) => "line {@line}: {word} isn't a number of bits from 0 to 2^56"
      :unexpected(word) => "line {@line}: didn't expect {word}"
      :too_long(limit) => "line {@line}: it's longer than max_line_bytes, which is {limit}"
    }
  }
}

// Reads the line with this number, which counts from 1. Returns none for a blank line or a comment.
internal fn parse_line(bytes: [u8], line: Size) -> Event? fails BadLine {
  // The event is the one that all of this line's words spell.
  claim before words_of(given, _) { given == bytes }
  claim before parse_words(words) { last words_of returned found and words == found }
  claim if succeeds {
    last parse_words returned parsed and identical(parsed, result)
  }

  parse_words(words_of(bytes, is_first: line == 1)) catch mistake { fail BadLine { line, mistake } }
}

// Returns the words that come before any comment.
fn words_of(bytes: [u8], is_first: Bool) -> List<Str> fails Mistake {
  whole = bytes.utf8() else fail :not_text
  text = if is_first { without_byte_order_marks(whole) } else { whole }

  // A lone CR could hide the next event in a comment, and an escape could garble a printed
  // timeline.
  if text.chars.any(c => c != '\t' and c.is_unsafe_to_print()) { fail :not_text }

  var words = List<Str>()
  for word in unicode.words(text) {
    if word.starts_with("#") { break }
    words.push(word)
  }

  words
}

// This drops them all, since a text has already lost one when it's cut into lines and a file
// hasn't.
fn without_byte_order_marks(line: Str) -> Str {
  var rest = line
  while rest.strip_prefix("\u{feff}") is some(after) {
    decreases rest.size

    rest = after
  }

  rest
}

fn parse_words(words: [Str]) -> Event? fails Mistake {
  // No line is skipped, or taken for an event that it doesn't spell.
  claim if succeeds {
    if result is some(event) { spells(words, event) } else { words.is_empty() }
  }

  // The start of a stretch's line never ends up in the name of a node, in any part of a frame.
  claim if succeeds and result is some(:frame(frame)) {
    not ends_in_stretch(frame.sender)
      and every name in frame.errors_at { not ends_in_stretch(name) }
  }

  match try words.first() {
    "frame" => :frame(Frozen.of(parse_frame(words[1..])))
    "recessive" => :recessive(parse_count(words[1..]))
    "dominant" => :dominant(parse_count(words[1..]))
    else => fail :unknown_event(words[0])
  }
}

fn parse_frame(words: [Str]) -> Frame fails Mistake {
  [sender, content, ..] = words else fail :incomplete
  Frame {
    sender: parse_name(sender),
    content: parse_content(content),
    errors_at: parse_errors(words[2..]),
  }
}

// Without this check, a failed frame that had lost its content could pass for a good one.
fn parse_content(word: Str) -> Text fails Mistake {
  if word == "errors" { fail :unexpected(word) }
  word
}

fn parse_errors(words: [Str]) -> Set<Text> fails Mistake {
  claim if succeeds { lists_errors(words, result) }

  var names = Set<Text>()
  keyword = words.first() else return names
  if keyword != "errors" { fail :unexpected(keyword) }
  if words.size == 1 { fail :incomplete }
  for word in words[1..] { names.add(parse_name(word)) }
  names
}

// Nodes aren't declared, so without these checks "brake,dash" would pass for one new node, and so
// would "brakerecessive", where a line has lost its ending.
fn parse_name(word: Str) -> Text fails Mistake {
  if not word.bytes.all(c => name_characters.has(c)) { fail :bad_name(word) }
  if word.ends_with("recessive") or word.ends_with("dominant") { fail :run_together(word) }
  word
}

fn parse_count(words: [Str]) -> Size fails Mistake {
  word = words.first() else fail :incomplete
  if words.get(1) is some(extra) { fail :unexpected(extra) }
  number = word.bytes.parse_digits(10) else fail :bad_count(word)
  Size.of(number) else fail :bad_count(word)
}

spec fn spells(words: [Str], event: Event) -> Bool {
  match event {
    :frame(frame) => words.size >= 3
      and words[0] == "frame"
      and words[1] == frame.sender
      and words[2] == frame.content
      and frame.content != "errors"
      and lists_errors(words[3..], frame.errors_at)
    :recessive(bits) =>
      words.size == 2 and words[0] == "recessive" and words[1].bytes.parse_digits(10) == bits
    :dominant(bits) =>
      words.size == 2 and words[0] == "dominant" and words[1].bytes.parse_digits(10) == bits
  }
}

spec fn ends_in_stretch(name: Str) -> Bool {
  name.ends_with("recessive") or name.ends_with("dominant")
}

spec fn lists_errors(words: [Str], names: Set<Text>) -> Bool {
  if words.is_empty() { return names.is_empty() }
  words[0] == "errors"
    and (every word in words[1..] { names.has(word) })
    and (every name in names {
      any word in words[1..] { word == name }
    })
}
