import tasks
import server/private_rows { Private }
import server/saved_state
import server/scenarios { TestClient }
import ./access { Role }
import ./batch { Tube }
import ./bench
import ./journals { with_saved_lab }
import ./lab { Settings }
import ./registration { NewSample, add_all }
import ./scenes {
  admit, lab_with, open_lab, refusal, register, register_tags, run_jobs, statuses, with_server,
}
import ./state { Animal, State, Tag }

with scenarios

fn chars_with(property: Str) -> List<Char> {
  ranges = unicode.property_ranges(property) else panic("Unicode has this property")
  var chars = List<Char>()
  for i in 0..ranges.size by 2 {
    for code in ranges[i]..=ranges[i + 1] {
      chars.push(Char.of(u32(code)) else panic("it isn't a surrogate"))
    }
  }

  chars
}

// ## Tags that name the same animal, or are too similar

test "an animal can't be registered twice, however its tag is typed" {
  with_server(() => {
    _ = open_lab(dilution_limit: 8)
    ann = admit("ann", "rancher")
    expect register(ann, "Ñu/7").status() == 201
    expect ann.get("/animals/%C3%B1U%2F7").text_at("tag") == "Ñu/7"

    (tags, status) = each(("new ñU/7", 409), ("new NEW", 400))
    refused = register(ann, tags)
    expect refused.status() == status and refused.text_at("field") == "samples[1]"
    expect statuses(ann) == "Ñu/7:waiting"
  })
}

test "a new sample respells its animal's tag, and one that's refused doesn't" {
  with_server(() => {
    lab = lab_with("Bess", check_in: false)
    damaged = lab.reject("Bess", "damaged").text_at("label")
    expect register(lab.ann, "BESS").status() == 201 and statuses(lab.ann) == "BESS:waiting"

    found = lab.ann.get("/animals/Bess")
    expect found.text_at("tag") == "BESS" and found.int_at("earlier_samples.size") == 1
    expect found.text_at("earlier_samples.0.label") == damaged
    expect found.text_at("earlier_samples.0.reason") == "damaged"

    expect refusal(register(lab.ann, "bess")) == "409 already_sampled samples[0]"
    expect statuses(lab.ann) == "BESS:waiting"
  })
}

test "a Turkish name in capitals doesn't make a carrier a second animal" {
  with_server(() => {
    _ = open_lab(dilution_limit: 1)
    (ann, tess) = (admit("ann", "rancher"), admit("tess", "technician"))
    _ = register(ann, "Sarıkız")
    run_jobs(tess, "positive")

    refused = register(ann, "SARIKIZ")
    expect statuses(ann) == "Sarıkız:carrier"
    expect refusal(refused) == "409 similar_tag samples[0]"
    expect refused.text_at("message").contains("Sarıkız")
    expect ann.get("/animals/SARIKIZ").status() == 404
    expect refusal(register(ann, "sarıkız")) == "409 already_sampled samples[0]"
    expect register(admit("bob", "rancher"), "SARIKIZ").status() == 201

    together = register(ann, "İnci inci")
    expect refusal(together) == "409 similar_tag samples[1]"
    expect together.text_at("message").contains("İnci") and statuses(ann) == "Sarıkız:carrier"
    expect register(ann, "Mía Mia").status() == 201
  })
}

test "a refusal gives the similar tag as it was written, and the log doesn't" {
  with_server(() => {
    _ = open_lab(dilution_limit: 8)
    (ann, tag) = (admit("ann", "rancher"), `"Bess"\{tag}<ı>`)
    since = scenarios.checkpoint()
    expect register(ann, "{tag} {unicode.upper(tag)}").text_at("message")
      == "samples[1]: the tag is too similar to {tag}"
    expect not since.was_logged("Bess") and not since.was_logged("BESS")
  })
}

// Each row is one letter, with the ways to write it.
table Letter  | forms: Str {
  i           | "i I ı İ i\u{307} I\u{307}"
  i_acute     | "í Í ı\u{301} İ\u{301}"
  i_dot_below | "ị Ị ı\u{323} İ\u{323}"
  z           | "z Z"
  z_dot       | "ż Ż z\u{307}"
}

type Word = List<(Letter, u8)> where 1 <= it.size <= 3
type Words = List<Word> where it.size <= 12

fn spell(word: Word, shift: Size) -> Text {
  var tag = ""
  for (letter, choice) in word {
    forms = letter.forms.words().list()
    tag.add(forms[(choice + shift) % forms.size])
  }

  tag
}

test "a tag is a new animal just when its letters are new, however they're written" (words: Words) {
  with_server(() => {
    _ = open_lab(dilution_limit: 8)
    ann = admit("ann", "rancher")
    var known = List<List<Letter>>()
    for word in words {
      letters = word.map(((letter, _)) => letter)
      for shift in 0..4 {
        expect register(ann, spell(word, shift)).status()
          == if known.has(letters) { 409 } else { 201 }
        known.push_unique(letters)
      }
    }
  })
}

test "no letter makes a second animal when its case is changed" {
  set_time_limit(120s)
  with_server(() => {
    _ = open_lab(dilution_limit: 8)
    ann = admit("ann", "rancher")
    for c in chars_with("Changes_When_Casemapped") {
      tag = "{Int(c)}{c}"
      expect register(ann, tag).status() == 201
      for other in [unicode.upper(tag), unicode.lower(tag)] {
        if other != tag { expect register(ann, other).status() == 409 }
      }
    }
  })
}

test "when similar tags are registered at once, just one is taken" {
  with_server(() => {
    _ = open_lab(dilution_limit: 8)
    (ann, tags) = (admit("ann", "rancher"), ["Kır", "Kir", "KİR"])
    replies = simulate(only: [], () => tasks.map_index(3, i => register(ann, tags[i]).status()))
    expect replies.sorted() == [201, 409, 409]
  })
}

// ## A tag leads back to its animal

test "a tag that couldn't be looked up is refused, along with the rest of its registration" {
  with_server(() => {
    _ = open_lab(dilution_limit: 8)
    ann = admit("ann", "rancher")
    for tag in ["840\t17", "840\u{1d}17", "A1\r", ".", "..", "7/../2", "7\\.", ".;7", "\u{fffd}"] {
      refused = register(ann, "bess {tag}")
      expect refused.status() == 400 and refused.text_at("field") == "samples[1].tag"
    }

    expect statuses(ann) == ""
  })
}

// Returns whether the tag was accepted. If so, it has to lead back to its animal.
fn register_and_find(rancher: TestClient, tag: Str) -> Bool {
  registered = register_tags(rancher, [tag])
  if registered.status() == 400 { return false }

  found = rancher.get("/animals/{tag.percent_encode()}")
  if registered.status() == 409 and registered.text_at("error") == "similar_tag" {
    expect found.status() == 404
    return false
  }

  expect found.status() == 200
  if registered.status() == 201 {
    expect found.text_at("label") == registered.text_at("animals.0.label")
  } else {
    expect registered.text_at("error") == "already_sampled"
  }

  true
}

test "whatever ASCII character an accepted tag has, it leads back to its animal" {
  with_server(() => {
    _ = open_lab(dilution_limit: 8)
    ann = admit("ann", "rancher")
    for code in 0..128 {
      c = Char(u8(code))
      for tag in ["{c}", "7{c}", ".{c}7", "7{c}.."] { _ = register_and_find(ann, tag) }
      if 32 <= code <= 126 { expect register_and_find(ann, "7.{c}.7") }
    }
  })
}

test "a tag that's refused as similar leads to no animal" {
  with_server(() => {
    _ = open_lab(dilution_limit: 8)
    ann = admit("ann", "rancher")
    expect register_and_find(ann, "İ") and not register_and_find(ann, "i")
  })
}

// Most of these mean something in an address.
table Sign  | text: Str {
  digit     | "7"
  dot       | "."
  slash     | "/"
  backslash | "\\"
  semicolon | ";"
  percent   | "%2e"
  space     | " "
}

type Piece = sign(Sign) | other(Char)

test "any tag that's accepted leads back to its animal" (tags: List<List<Piece>>) {
  with_server(() => {
    _ = open_lab(dilution_limit: 8)
    ann = admit("ann", "rancher")
    for pieces in tags {
      var tag = ""
      for piece in pieces {
        match piece {
          :sign(sign) => tag.add(sign.text)
          :other(c) => tag.push_char(c)
        }
      }

      _ = register_and_find(ann, tag)
    }
  })
}

test "a tag may be in any script, and have spaces at its ends" {
  with_server(() => {
    _ = open_lab(dilution_limit: 8)
    ann = admit("ann", "rancher")
    for tag in ["DE 09 123", "Zoe\u{308}", "牛-12", "गाय ७", "بقرة", "🐄 #4", " 7\u{a0}"] {
      expect register_and_find(ann, tag)
    }
  })
}

// ## Blank characters

test "a tag that only looks like a carrier's doesn't register it a second time" {
  with_server(() => {
    _ = open_lab(dilution_limit: 1)
    (ann, tess) = (admit("ann", "rancher"), admit("tess", "technician"))
    _ = register_tags(ann, ["840 17"])
    run_jobs(tess, "positive")

    // A spreadsheet's export starts with the first, and text that's pasted often has the others.
    for tag in ["\u{feff}840 17", "840 17\u{200b}", "840\u{a0}17"] {
      expect register_tags(ann, [tag]).status() == 400
    }

    expect statuses(ann) == "840 17:carrier"
  })
}

test "no invisible character or kind of space makes one tag into two animals" {
  set_time_limit(120s)
  with_server(() => {
    _ = open_lab(dilution_limit: 8)
    ann = admit("ann", "rancher")
    _ = register_tags(ann, ["840 17"])
    for c in chars_with("Default_Ignorable_Code_Point") { _ = register_tags(ann, ["{c}840 17"]) }
    for c in chars_with("White_Space") {
      for tag in ["840{c}17", "840 17{c}"] { _ = register_tags(ann, [tag]) }
    }

    expect ann.get("/animals").int_at("animals.size") == 1
  })
}

test "a blank character doesn't make a carrier a second animal" {
  with_server(() => {
    _ = open_lab(dilution_limit: 1)
    (ann, tess) = (admit("ann", "rancher"), admit("tess", "technician"))
    _ = register(ann, "A1")
    run_jobs(tess, "positive")
    for tag in [
      "A1\u{2800}",
      "A\u{2800}1",
      "\u{2800}",
      "A1\u{fff9}",
      "A1\u{fffa}",
      "A1\u{fffb}",
      "A1\u{fffc}",
      "A1\u{1d159}",
    ] {
      refused = register(ann, tag)
      expect refused.status() == 400 and refused.text_at("field") == "samples[0].tag"
    }

    expect statuses(ann) == "A1:carrier"
    expect register_tags(ann, ["A 1", "Mía"]).status() == 201
  })
}

// No property of Unicode's picks these out, so they were found by their names.
const named_blanks = [
  '\u{2800}',   // braille pattern blank
  '\u{2d7f}',   // Tifinagh consonant joiner
  '\u{303f}',   // ideographic half fill space
  '\u{fffc}',   // object replacement character
  '\u{1107f}',  // Brahmi number joiner
  '\u{13440}',  // Egyptian hieroglyph mirror horizontally
  '\u{13441}',  // Egyptian hieroglyph full blank
  '\u{13442}',  // Egyptian hieroglyph half blank
  '\u{16fe4}',  // Khitan small script filler
  '\u{1bc9d}',  // Duployan thick letter selector
  '\u{1d159}',  // musical symbol null notehead
]

test "of all Unicode's characters, a tag is refused just for the blank and the garbled" {
  set_time_limit(120s)

  // These are the only format characters that are drawn.
  signs = chars_with("Prepended_Concatenation_Mark")
  var blanks = Set.of(named_blanks)
  for property in ["Control", "Format", "Default_Ignorable_Code_Point", "White_Space"] {
    blanks.extend(chars_with(property).filter(c => c != ' ' and not signs.has(c)))
  }

  for c in blanks {
    expect not can_look_up("A{c}1")
    if not c.is_space() { expect not can_look_up("{c}A1") and not can_look_up("A1{c}") }
  }

  for property in ["Letter", "Mark", "Number", "Punctuation", "Symbol", "Format"] {
    for c in chars_with(property) {
      expect can_look_up("A{c}1") == not (blanks.has(c) or c == '\u{fffd}')
    }
  }
}

// ## Saved tags that would now be refused

test "saved animals with similar or blank tags stay separate, and can get new samples" {
  with_saved_lab(journals.similar_tags, lab => {
    ann = lab.ann
    expect statuses(ann) == "B7\u{2800}:rejected SARIKIZ:rejected Sarıkız:carrier"
    for tag in ["SARIKIZ", "B7\u{2800}"] {
      saved = ann.get("/animals/{tag.percent_encode()}")
      expect saved.text_at("tag") == tag and saved.text_at("reason") == "lost"
      again = register(ann, tag, volume_ul: 100)
      expect again.status() == 201
      expect again.text_at("animals.0.earlier_samples.0.label") == saved.text_at("label")
    }

    expect register(ann, "Sarikız").text_at("error") == "similar_tag"
    expect ann.get("/animals/{"Sarıkız".percent_encode()}").text_at("status") == "carrier"
    expect statuses(ann) == "B7\u{2800}:testing SARIKIZ:testing Sarıkız:carrier"
  })
}

test "an animal that was saved with a tag that's now refused can still get a new sample" {
  (tag, flagged) = ("840\t17", bench.after([500, 500], "+--"))
  var before = State { settings: Settings { expected_rate: 0.01, assay: bench.assay } }
  before.batches.put("1", flagged)
  before.animals.put(("ann", tag), Private("ann", Animal {
    tag: Tag(tag),
    sample: flagged.tubes[0],
  }))

  var after = copy before, tx = saved_state.fake_tx("ann", Moment.epoch(), Role.rancher.rank)
  added = add_all(edit after, edit tx, [NewSample { tag: Tag(tag), volume_ul: 500 }])
  saved_state.run_rules(before, after, edit tx)
  expect tx.broken_rule is none and added[0].earlier_samples == [flagged.tubes[0]]
}

test "an animal that was saved with a blank in its tag can't be added again without it" {
  with_saved_lab(journals.similar_tags, lab => {
    ann = lab.ann
    refused = register(ann, "B7")
    expect refusal(refused) == "409 similar_tag samples[0]"
    expect refused.text_at("message").contains("B7\u{2800}")
    expect ann.get("/animals/B7").status() == 404
  })
}

// Ann's one animal was saved with the first tag. Returns the code that refuses the second, if any.
fn refusal_beside(saved: Tag, tag: Tag) -> Text? {
  var state = State { settings: Settings { expected_rate: 0.01, assay: bench.assay } }
  var tx = saved_state.fake_tx("ann", Moment.epoch(), Role.rancher.rank)
  animal = Animal { tag: saved, sample: Tube { label: "0", volume_ul: 500 } }
  state.animals.put(("ann", unicode.name_key(saved)), Private("ann", animal))
  _ = add_all(edit state, edit tx, [NewSample { tag, volume_ul: 500 }]) catch e {
    return e.client_code()
  }

  none
}

test "whichever blank a saved tag has, the tag that its rancher sees isn't a new animal" {
  unseen = chars_with("Default_Ignorable_Code_Point") + chars_with("Control")
  spaces = chars_with("White_Space").filter(c => c != ' ') + named_blanks
  for c in unseen + spaces {
    for saved in ["{c}Kır 7", "K{c}ır 7", "Kır 7 {c}"] {
      expect refusal_beside(Tag(saved), "KIR 7") == "similar_tag"
    }
  }

  for c in spaces {
    expect refusal_beside(Tag("K\u{200b}ır{c}7"), "Kır 7") == "similar_tag"
  }

  expect refusal_beside("Kır 7\u{2800}", "Kır7") is none
}
