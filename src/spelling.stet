// How a tag may be spelled, and which tags are too alike to be two animals.
import unicode

// A rancher looks a tag up by typing what they see into a path, which can't have a control
// character, or "." or ".." as a part. This isn't in Tag's `where`, because rows that were saved
// with other tags still have to be read.
pub fn can_look_up(tag: Str) -> Bool {
  not tag.char_list().any(c => c.is_unsafe_to_print())
    and not unicode.trim(tag).char_list().any(c => is_hidden(c))
    and not tag.contains("\u{fffd}")  // It stands for a character that was decoded wrongly.
    and not tag.split_in(path_separators).any(part => part is "." | "..")
}

// It's invisible, or can't be told from a plain space.
fn is_hidden(c: Char) -> Bool {
  unicode.is_default_ignorable(c) or (c.is_space() and c != ' ') or is_other_blank(c)
}

// Unicode calls these neither spaces nor ignorable, but a font may draw nothing for them.
table is_other_blank(c: Char) -> Bool {
  '\u{2800}'                => true  // the empty braille cell
  '\u{303f}'                => true  // the ideographic half fill space
  '\u{fff9}'..='\u{fffc}'   => true  // marks for annotations and embedded objects
  '\u{2d7f}' or '\u{1107f}' => true  // Tifinagh's and Brahmi's joiners
  '\u{13430}'..='\u{13442}' => true  // hieroglyphs' format controls and blanks
  '\u{16fe4}'               => true  // Khitan's filler
  '\u{1bc9d}'               => true  // Duployan's selector for thick letters
  '\u{1d159}'               => true  // the null note head
  else                      => false
}

const path_separators = ascii_set("/\\;")

// Two tags have the same likeness if they'd match were i, I, ı and İ one letter.
pub fn likeness(tag: Str) -> Text {
  key = unicode.name_key(tag)
  if not key.contains("ı") and not key.contains("\u{307}") { return key }

  var letters = "", is_on_i = false
  for c in unicode.nfd(key).chars {
    // İ is now an i with a combining dot, which may come after its other accents.
    if unicode.category(c) != :nonspacing_mark { is_on_i = c is 'i' | 'ı' }
    if is_on_i and c == '\u{307}' { continue }
    letters.push_char(if c == 'ı' { 'i' } else { c })
  }

  unicode.name_key(letters)
}

// An earlier release may have saved a tag with blanks in it. Its rancher may take them all for
// nothing, or those that can leave a gap for spaces.
pub fn readings(tag: Str) -> List<Text> {
  var closed_up = "", spaced = ""
  for c in tag.chars {
    if not is_hidden(c) and not c.is_unsafe_to_print() {
      closed_up.push_char(c)
      spaced.push_char(c)
    } else if not unicode.is_default_ignorable(c) {
      spaced.push(' ')
    }
  }

  if closed_up == spaced { [closed_up] } else { [closed_up, spaced] }
}
