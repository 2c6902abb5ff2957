fn event_in(text: Str) -> Event? { parse_line(text, 1) }

fn mistake_in(bytes: [u8]) -> Mistake? {
  _ = parse_line(bytes, 2) catch bad { return bad.mistake }
  none
}

test event_in {
  "recessive 11"                => :recessive(11)
  "recessive 72057594037927936" => :recessive(72_057_594_037_927_936)
  "dominant 6 # an error flag"  => :dominant(6)
  "\u{feff}dominant 0"          => :dominant(0)
  "# frame brake 1"             => none
  "  "                          => none
}

test "a frame has a sender and a word of content" {
  expect event_in("frame brake 120#0A")
    == :frame(Frozen.of(Frame { sender: "brake", content: "120#0A" }))
  expect event_in("\tframe  E_2.a-b  größe ")
    == :frame(Frozen.of(Frame { sender: "E_2.a-b", content: "größe" }))
}

test "any kind of space parts two words, so a frame's errors can't pass for its content" {
  gap = each("\u{a0}", "\u{2003}", "\u{202f}", "\u{3000}")
  expect event_in("frame brake 1{gap}errors{gap}brake") == event_in("frame brake 1 errors brake")
}

test "a frame lists each node that had an error once" {
  frame = Frame { sender: "brake", content: "1", errors_at: Set.of(["brake", "dash"]) }
  expect event_in("frame brake 1 errors dash brake dash # not engine") == :frame(Frozen.of(frame))
}

test mistake_in {
  "fram brake 1"                    => :unknown_event("fram")
  "frame"                           => :incomplete
  "frame brake"                     => :incomplete
  "frame brake 1 errors"            => :incomplete
  "frame brake 1 error dash"        => :unexpected("error")
  "frame brake errors dash"         => :unexpected("errors")
  "frame brake: 1"                  => :bad_name("brake:")
  "frame brake 1 errors brake,dash" => :bad_name("brake,dash")
  "recessive"                       => :incomplete
  "recessive 11 12"                 => :unexpected("12")
  "recessive -1"                    => :bad_count("-1")
  "dominant 1.5"                    => :bad_count("1.5")
  "recessive 72057594037927937"     => :bad_count("72057594037927937")
  "recessive 99999999999999999999"  => :bad_count("99999999999999999999")
  "# a comment\rframe brake 1"      => :not_text
  "frame brake \u{1b}[2J"           => :not_text
  [0xff]                            => :not_text
}

fn message_for(mistake: Mistake) -> Text { "{BadLine { line: 2, mistake }}" }

test message_for {
  :not_text              => "line 2: it has a control character, or isn't UTF-8"
  :unknown_event("fram") => "line 2: expected frame, recessive or dominant, not fram"
  :incomplete            => "line 2: it ends too soon"
  :bad_name("a,b")       => "line 2: \"a,b\" isn't a name of ASCII letters, digits, _, - and ."
  :bad_count("-1")       => "line 2: -1 isn't a number of bits from 0 to 2^56"
  :unexpected("x")       => "line 2: didn't expect x"
  :too_long(80)          => "line 2: it's longer than max_line_bytes, which is 80"
}

type Blank = space | tab | several
type Ending = plain | blanks | comment

// Writes words as a recorder might.
fn line_of(words: [Text], blank: Blank, ending: Ending) -> Text {
  gap = [" ", "\t", " \t  "][Int(blank)]
  words.join(gap) + ["", gap, "{gap}#errors ecu999 # 7"][Int(ending)]
}

test "any stretch reads back" (bits: Size, blank: Blank, ending: Ending) {
  expect event_in(line_of(["recessive", "{bits}"], blank, ending)) == :recessive(bits)
  expect event_in(line_of(["dominant", "{bits}"], blank, ending)) == :dominant(bits)
}

test "any frame reads back, with its errors in order" (
  sender: u8,
  content: u64,
  errors_at: Set<u8>,
  blank: Blank,
  ending: Ending,
) {
  names = errors_at.map(number => "ecu{number}")
  var words: List<Text> = ["frame", "ecu{sender}", "0C0#{content}"]
  if not names.is_empty() { words += ["errors"] + names }
  expect event_in(line_of(words, blank, ending)) is some(:frame(frame))
    and frame.sender == words[1]
    and frame.content == words[2]
    and frame.errors_at.keys() == names
}

test "a frame with errors is refused if its content is left out, whatever follows" (
  rest: List<Bool>,
  blank: Blank,
  ending: Ending,
) {
  var words: List<Text> = ["frame", "brake", "errors"]
  for is_keyword in rest {
    words.push(if is_keyword { "errors" } else { "dash" })
  }

  expect mistake_in(line_of(words, blank, ending)) == :unexpected("errors")
}

test "a name can have just the bytes that README.md lists" {
  allowed = "abcdefghijklmnopqrstuvwxyzABCDEFGHIJKLMNOPQRSTUVWXYZ0123456789_-."
  start = each("frame a", "frame brake 1 errors dash a")
  for byte in 0..=255 {
    if byte == ' ' or byte == '\t' { continue }
    mistake = mistake_in(concat([start, [u8(byte)], "z x"]))
    expect (mistake is none) == allowed.bytes.has(u8(byte))
  }
}

test "tab is the only control character that a line may have, even in a comment" {
  for code in 0..=0xff {
    is_control = code < 0x20 or 0x7f <= code < 0xa0
    mistake = mistake_in("dominant 1 # {Char(u8(code))}")
    expect mistake == if is_control and code != '\t' { Mistake.not_text } else { none }
  }
}

test "a byte order mark is only dropped from the first line" {
  expect mistake_in("\u{feff}dominant 0") == :unknown_event("\u{feff}dominant")
}
