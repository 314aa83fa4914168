// A machine's report, and the line of text that it arrives as.
import bytes { Bytes }
import unicode
import ./older_formats { ReportBeforeEmptyings }
import ./tracker { Sequence }

pub type Generation = Int where it >= 0
pub type Quantity = Int where it >= 0

// A report's place in its machine's history. The later of two positions is the greater.
pub data Position { generation: Generation, sequence: Sequence }
pub Position is Ordered

// A change is positive for a refill and negative for a sale. A stocktake is what the slot held.
// An emptying is a stocktake of 0 for every slot of the machine.
pub type Effect = change(slot: Text, Int) | stocktake(slot: Text, Quantity) | emptied

// The machine, generation and sequence number identify a report.
pub data Report { machine: Text, generation: Generation, sequence: Sequence, effect: Effect }

pub Report is Bytes {
  version = 2

  fn upgrade(take saved: ReportBeforeEmptyings) -> Report { saved.upgraded() }
}

pub fn Report.position(self) -> Position {
  Position { generation: @generation, sequence: @sequence }
}

spec fn Report.names(self) -> [Text] {
  match @effect {
    :change(slot, _) | :stocktake(slot, _) => [@machine, slot]
    :emptied => [@machine]
  }
}

pub table Problem | message: Str {
  unfinished      | "it doesn't end with a newline, so it may have been cut short"
  not_utf8        | "it isn't UTF-8"
  bad_separator   | "it has a form feed or a stray carriage return in it"
  field_count     | "expected MACHINE GENERATION SEQUENCE SLOT CHANGE"
  bad_name        | "a name has a control character, an unusual space or an invisible character"
  bad_generation  | "the generation must be a whole number from 0 to 2^63 - 1"
  bad_sequence    | "the sequence number must be a whole number from 1 to 2^63 - 1"
  bad_change      | "the change must be a whole number from -2^63 to 2^63 - 1"
  bad_stocktake   | "a stocktake must be = and a whole number from 0 to 2^63 - 1"
}

const byte_order_mark = "\u{feff}"
const separators = ascii_set(" \t")
const other_whitespace = ascii_set("\r\n\u{c}")  // `words` would split at these too.

const braille_blank = '\u{2800}'  // Unicode calls it a symbol, but it's drawn as a space.

fn is_invisible(char: Char) -> Bool {
  char.is_unsafe_to_print()
    or char.is_space()
    or unicode.is_default_ignorable(char)
    or char == braille_blank
    or char is '\u{fff9}'..='\u{fffb}'  // These mark annotations, and terminals don't draw them.
}

// An invisible character would make one machine look like two, and count its reports twice.
fn parse_name(word: Str) -> Text {
  claim fails == any char in word.chars { is_invisible(char) }
  claim if succeeds { result == word }

  if word.chars.any(is_invisible) { fail Problem.bad_name }
  word
}

// Reads a line with its newline, such as "lobby 1 42 A3 -1\n" or "lobby 1 43 emptied\n". Returns
// none if it's blank.
pub fn parse(line: [u8]) -> Report? {
  // If "-12" were cut to "-1" and applied, the whole report would later pass for a duplicate.
  claim if succeeds and result is not none { line.last() == '\n' }
  claim if succeeds and result is some(report) {
    every name in report.names() {
      every char in name.chars { not is_invisible(char) }
    }
  }

  // Any line may have a byte-order mark, since the input may be several files joined together.
  content = line.strip_prefix(byte_order_mark) else line
  unended = content.strip_suffix("\n") else content
  fields = unended.strip_suffix("\r") else unended
  if fields.skip(0, separators) == fields.size { return none }
  if line.last() != '\n' { fail Problem.unfinished }

  text = fields.utf8() else fail Problem.not_utf8
  if fields.find_in(other_whitespace) is not none { fail Problem.bad_separator }

  // Count first, since a list of a huge line's words would take many times the line's memory.
  if text.words().count() is not 4 | 5 { fail Problem.field_count }
  words = text.words().list()
  [machine, generation, sequence, fourth, ..] = words else panic("four or five were counted")
  if words.size == 4 and fourth != "emptied" { fail Problem.field_count }
  Report {
    machine: parse_name(machine),
    generation: Generation.of(parse_number(generation, :bad_generation))
      else fail Problem.bad_generation,
    sequence: Sequence.of(parse_number(sequence, :bad_sequence)) else fail Problem.bad_sequence,
    effect: if words.size == 4 { :emptied } else { parse_effect(parse_name(fourth), words[4]) },
  }
}

fn parse_effect(take slot: Text, word: Str) -> Effect {
  number = word.strip_prefix("=") else return :change(slot, parse_number(word, :bad_change))
  quantity = Quantity.of(parse_number(number, :bad_stocktake)) else fail Problem.bad_stocktake
  :stocktake(slot, quantity)
}

fn parse_number(word: Str, problem: Problem) -> Int { word.to_int() else fail problem }
