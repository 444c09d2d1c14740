import server/saved_state
import server/scenarios { TestClient }
import ./bench
import ./lab { Settings }
import ./registration
import ./scenes {
  admit, all_pages, chars_with, lab_with, open_lab, refusal, register, register_tags, run_jobs,
  send_samples, statuses, with_server,
}
import ./state { Tag }

with scenarios

test "samples wait until there are enough for a pool, whoever they come from" {
  with_server(() => {
    _ = open_lab(dilution_limit: 3)
    (ann, bo) = (admit("ann", "rancher"), admit("bo", "rancher"))
    expect register(ann, "a b").text_at("animals.1.status") == "waiting"
    expect register(bo, "a c").status() == 201
    expect statuses(ann) == "a:testing b:testing"
    expect statuses(bo) == "a:testing c:waiting"
    expect bo.get("/animals?status=waiting").text_at("animals.0.tag") == "c"
    expect bo.get("/animals/b").status() == 404
  })
}

test "a sample too small to pool is tested alone, and one too small to test is refused" {
  with_server(() => {
    _ = open_lab(dilution_limit: 8)
    ann = admit("ann", "rancher")
    expect register(ann, "a", volume_ul: 49).text_at("error") == "too_little"
    for volume_ul in [50, 59, 60] { _ = register(ann, "{volume_ul}", volume_ul) }
    expect statuses(ann) == "50:testing 59:testing 60:waiting"
  })
}

test "an animal can't be registered twice, however its tag is typed" {
  with_server(() => {
    _ = open_lab(dilution_limit: 8)
    ann = admit("ann", "rancher")
    expect register(ann, "Ñu/7").status() == 201
    expect ann.get("/animals/%C3%B1U%2F7").text_at("tag") == "Ñu/7"

    (tags, status) = each(("new ñU/7", 409), ("new NEW", 400))
    refused = register(ann, tags)
    expect refused.status() == status and refused.text_at("field") == "samples[1]"
    expect statuses(ann) == "Ñu/7:waiting"
  })
}

test "registering takes a rancher, a lab that's set up, and a tag" {
  with_server(() => {
    ann = admit("ann", "rancher")
    expect register(ann, "a").text_at("error") == "not_set_up"

    for other in [
      open_lab(dilution_limit: 8),
      admit("tess", "technician"),
      admit("vi", "visitor"),
    ] {
      expect register(other, "a").status() == 403
      expect other.get("/animals").status() == 403
    }

    for tag in ["", "\u{a0}", "a".repeat(65)] { expect register(ann, tag).status() == 400 }
  })
}

test "the first entry with a fault is refused, and for its tag before its volume" {
  with_server(() => {
    ann = lab_with("Kır", check_in: false).ann
    samples =
      [("X", 99), ("Kir", 500)].map(((tag, volume_ul)) => scenes.NewSample { tag, volume_ul })
    expect refusal(send_samples(ann, samples)) == "422 too_little samples[0]"
    expect refusal(register(ann, "Kir X", volume_ul: 99)) == "409 similar_tag samples[0]"
    expect refusal(register(ann, "Kır", volume_ul: 99)) == "409 already_sampled samples[0]"
    expect statuses(ann) == "Kır:waiting"
  })
}

test "a herd's pages have each of its animals once, and another's cursor shows none of them" {
  with_server(() => {
    _ = open_lab(dilution_limit: 8)
    (ann, bo) = (admit("ann", "rancher"), admit("bo", "rancher"))
    tags = List.filled_by(203, i => i.zero_pad(3))
    expect register(ann, tags.join(" ")).status() == 201
    _ = register(bo, "zed")
    expect all_pages(ann, "/animals", "animals", "tag") == tags

    cursor = ann.get("/animals").text_at("next").percent_encode()
    page = bo.get("/animals?from={cursor}")
    expect page.int_at("animals.size") == 1 and page.text_at("animals.0.tag") == "zed"
  })
}

test "a tag that couldn't be looked up is refused, along with the rest of its registration" {
  with_server(() => {
    _ = open_lab(dilution_limit: 8)
    ann = admit("ann", "rancher")
    for tag in ["840\t17", "840\u{1d}17", "A1\r", ".", "..", "7/../2", "7\\.", ".;7", "\u{fffd}"] {
      refused = register(ann, "bess {tag}")
      expect refused.status() == 400 and refused.text_at("field") == "samples[1].tag"
    }

    expect statuses(ann) == ""
  })
}

// Returns whether the tag was accepted. If so, it has to lead back to its animal.
fn register_and_find(rancher: TestClient, tag: Str) -> Bool {
  registered = register_tags(rancher, [tag])
  if registered.status() == 400 { return false }

  found = rancher.get("/animals/{tag.percent_encode()}")
  if registered.status() == 409 and registered.text_at("error") == "similar_tag" {
    expect found.status() == 404
    return false
  }

  expect found.status() == 200
  if registered.status() == 201 {
    expect found.text_at("label") == registered.text_at("animals.0.label")
  } else {
    expect registered.text_at("error") == "already_sampled"
  }

  true
}

test "whatever ASCII character an accepted tag has, it leads back to its animal" {
  with_server(() => {
    _ = open_lab(dilution_limit: 8)
    ann = admit("ann", "rancher")
    for code in 0..128 {
      c = Char(u8(code))
      for tag in ["{c}", "7{c}", ".{c}7", "7{c}.."] { _ = register_and_find(ann, tag) }
      if 32 <= code <= 126 { expect register_and_find(ann, "7.{c}.7") }
    }
  })
}

test "a tag that's refused as similar leads to no animal" {
  with_server(() => {
    _ = open_lab(dilution_limit: 8)
    ann = admit("ann", "rancher")
    expect register_and_find(ann, "İ") and not register_and_find(ann, "i")
  })
}

// Most of these mean something in an address.
table Sign  | text: Str {
  digit     | "7"
  dot       | "."
  slash     | "/"
  backslash | "\\"
  semicolon | ";"
  percent   | "%2e"
  space     | " "
}

type Piece = sign(Sign) | other(Char)

test "any tag that's accepted leads back to its animal" (tags: List<List<Piece>>) {
  with_server(() => {
    _ = open_lab(dilution_limit: 8)
    ann = admit("ann", "rancher")
    for pieces in tags {
      var tag = ""
      for piece in pieces {
        match piece {
          :sign(sign) => tag.add(sign.text)
          :other(c) => tag.push_char(c)
        }
      }

      _ = register_and_find(ann, tag)
    }
  })
}

test "an animal that was saved with a tag that's now refused can still get a new sample" {
  (tag, flagged) = ("840\t17", bench.after([500, 500], "+--"))
  var before = State { settings: Settings { expected_rate: 0.01, assay: bench.assay } }
  before.batches.put("1", flagged)
  before.animals.put(("ann", tag), Private("ann", Animal {
    tag: Tag(tag),
    sample: flagged.tubes[0],
  }))

  var after = copy before, tx = saved_state.fake_tx("ann", Moment.epoch(), Role.rancher.rank)
  added = registration.add_all(edit after, edit tx, [
    registration.NewSample { tag: Tag(tag), volume_ul: 500 },
  ])
  saved_state.run_rules(before, after, edit tx)
  expect tx.broken_rule is none and added[0].earlier_samples == [flagged.tubes[0]]
}

test "a tag that only looks like a carrier's doesn't register it a second time" {
  with_server(() => {
    _ = open_lab(dilution_limit: 1)
    (ann, tess) = (admit("ann", "rancher"), admit("tess", "technician"))
    _ = register_tags(ann, ["840 17"])
    run_jobs(tess, "positive")

    // A spreadsheet's export starts with the first, and text that's pasted often has the others.
    for tag in ["\u{feff}840 17", "840 17\u{200b}", "840\u{a0}17"] {
      expect register_tags(ann, [tag]).status() == 400
    }

    expect statuses(ann) == "840 17:carrier"
  })
}

test "no invisible character or kind of space makes one tag into two animals" {
  set_time_limit(120s)
  with_server(() => {
    _ = open_lab(dilution_limit: 8)
    ann = admit("ann", "rancher")
    _ = register_tags(ann, ["840 17"])
    for c in chars_with("Default_Ignorable_Code_Point") { _ = register_tags(ann, ["{c}840 17"]) }
    for c in chars_with("White_Space") {
      for tag in ["840{c}17", "840 17{c}"] { _ = register_tags(ann, [tag]) }
    }

    expect ann.get("/animals").int_at("animals.size") == 1
  })
}

test "a tag may be in any script, and have spaces at its ends" {
  with_server(() => {
    _ = open_lab(dilution_limit: 8)
    ann = admit("ann", "rancher")
    for tag in ["DE 09 123", "Zoe\u{308}", "牛-12", "गाय ७", "بقرة", "🐄 #4", " 7\u{a0}"] {
      expect register_and_find(ann, tag)
    }
  })
}

test "a blank character doesn't make a carrier a second animal" {
  with_server(() => {
    _ = open_lab(dilution_limit: 1)
    (ann, tess) = (admit("ann", "rancher"), admit("tess", "technician"))
    _ = register(ann, "A1")
    run_jobs(tess, "positive")
    for tag in [
      "A1\u{2800}",
      "A\u{2800}1",
      "\u{2800}",
      "A1\u{fff9}",
      "A1\u{fffa}",
      "A1\u{fffb}",
      "A1\u{fffc}",
      "A1\u{1d159}",
    ] {
      refused = register(ann, tag)
      expect refused.status() == 400 and refused.text_at("field") == "samples[0].tag"
    }

    expect statuses(ann) == "A1:carrier"
    expect register_tags(ann, ["A 1", "Mía"]).status() == 201
  })
}

// No property of Unicode's picks these out, so they were found by their names.
const named_blanks = [
  '\u{2800}',   // braille pattern blank
  '\u{2d7f}',   // Tifinagh consonant joiner
  '\u{303f}',   // ideographic half fill space
  '\u{fffc}',   // object replacement character
  '\u{1107f}',  // Brahmi number joiner
  '\u{13440}',  // Egyptian hieroglyph mirror horizontally
  '\u{13441}',  // Egyptian hieroglyph full blank
  '\u{13442}',  // Egyptian hieroglyph half blank
  '\u{16fe4}',  // Khitan small script filler
  '\u{1bc9d}',  // Duployan thick letter selector
  '\u{1d159}',  // musical symbol null notehead
]

test "of all Unicode's characters, a tag is refused just for the blank and the garbled" {
  set_time_limit(120s)

  // These are the only format characters that are drawn.
  signs = chars_with("Prepended_Concatenation_Mark")
  var blanks = Set.of(named_blanks)
  for property in ["Control", "Format", "Default_Ignorable_Code_Point", "White_Space"] {
    blanks.extend(chars_with(property).filter(c => c != ' ' and not signs.has(c)))
  }

  for c in blanks {
    expect not spelling.can_look_up("A{c}1")
    if not c.is_space() {
      expect not spelling.can_look_up("{c}A1") and not spelling.can_look_up("A1{c}")
    }
  }

  for property in ["Letter", "Mark", "Number", "Punctuation", "Symbol", "Format"] {
    for c in chars_with(property) {
      expect spelling.can_look_up("A{c}1") == not (blanks.has(c) or c == '\u{fffd}')
    }
  }
}

// Ann's one animal was saved with the first tag. Returns the code that refuses the second, if any.
fn refusal_beside(saved: Tag, tag: Tag) -> Text? {
  var state = State { settings: Settings { expected_rate: 0.01, assay: bench.assay } }
  var tx = saved_state.fake_tx("ann", Moment.epoch(), Role.rancher.rank)
  animal = Animal { tag: saved, sample: Tube { label: "0", volume_ul: 500 } }
  state.animals.put(("ann", unicode.name_key(saved)), Private("ann", animal))
  _ = registration.add_all(edit state, edit tx, [
    registration.NewSample { tag, volume_ul: 500 },
  ]) catch e {
    return e.client_code()
  }

  none
}

test "whichever blank a saved tag has, the tag that its rancher sees isn't a new animal" {
  unseen = chars_with("Default_Ignorable_Code_Point") + chars_with("Control")
  spaces = chars_with("White_Space").filter(c => c != ' ') + named_blanks
  for c in unseen + spaces {
    for saved in ["{c}Kır 7", "K{c}ır 7", "Kır 7 {c}"] {
      expect refusal_beside(Tag(saved), "KIR 7") == "similar_tag"
    }
  }

  for c in spaces {
    expect refusal_beside(Tag("K\u{200b}ır{c}7"), "Kır 7") == "similar_tag"
  }

  expect refusal_beside("Kır 7\u{2800}", "Kır7") is none
}
