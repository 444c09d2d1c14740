import tasks
import server/scenarios
import ./journals { with_saved_lab }
import ./scenes {
  NewSample, admit, chars_with, lab_with, open_lab, refusal, register, run_jobs, send_samples,
  statuses, with_server,
}

with scenarios

test "a new sample respells its animal's tag, and one that's refused doesn't" {
  with_server(() => {
    lab = lab_with("Bess", check_in: false)
    damaged = lab.reject("Bess", "damaged").text_at("label")
    expect register(lab.ann, "BESS").status() == 201 and statuses(lab.ann) == "BESS:waiting"

    found = lab.ann.get("/animals/Bess")
    expect found.text_at("tag") == "BESS" and found.int_at("earlier_samples.size") == 1
    expect found.text_at("earlier_samples.0.label") == damaged
    expect found.text_at("earlier_samples.0.reason") == "damaged"

    expect refusal(register(lab.ann, "bess")) == "409 already_sampled samples[0]"
    expect statuses(lab.ann) == "BESS:waiting"
  })
}

test "a Turkish name in capitals doesn't make a carrier a second animal" {
  with_server(() => {
    _ = open_lab(dilution_limit: 1)
    (ann, tess) = (admit("ann", "rancher"), admit("tess", "technician"))
    _ = register(ann, "Sarıkız")
    run_jobs(tess, "positive")

    refused = register(ann, "SARIKIZ")
    expect statuses(ann) == "Sarıkız:carrier"
    expect refusal(refused) == "409 similar_tag samples[0]"
    expect refused.text_at("message").contains("Sarıkız")
    expect ann.get("/animals/SARIKIZ").status() == 404
    expect refusal(register(ann, "sarıkız")) == "409 already_sampled samples[0]"
    expect register(admit("bob", "rancher"), "SARIKIZ").status() == 201

    together = register(ann, "İnci inci")
    expect refusal(together) == "409 similar_tag samples[1]"
    expect together.text_at("message").contains("İnci") and statuses(ann) == "Sarıkız:carrier"
    expect register(ann, "Mía Mia").status() == 201
  })
}

test "a refusal gives the similar tag as it was written, and the log doesn't" {
  with_server(() => {
    _ = open_lab(dilution_limit: 8)
    (ann, tag) = (admit("ann", "rancher"), `"Bess"\{tag}<ı>`)
    since = scenarios.checkpoint()
    expect register(ann, "{tag} {unicode.upper(tag)}").text_at("message")
      == "samples[1]: the tag is too similar to {tag}"
    expect not since.was_logged("Bess") and not since.was_logged("BESS")
  })
}

test "saved animals with similar or blank tags stay separate, and can get new samples" {
  with_saved_lab(journals.similar_tags, lab => {
    ann = lab.ann
    expect statuses(ann) == "B7\u{2800}:rejected SARIKIZ:rejected Sarıkız:carrier"
    for tag in ["SARIKIZ", "B7\u{2800}"] {
      saved = ann.get("/animals/{tag.percent_encode()}")
      expect saved.text_at("tag") == tag and saved.text_at("reason") == "lost"
      again = register(ann, tag, volume_ul: 100)
      expect again.status() == 201
      expect again.text_at("animals.0.earlier_samples.0.label") == saved.text_at("label")
    }

    expect register(ann, "Sarikız").text_at("error") == "similar_tag"
    expect ann.get("/animals/{"Sarıkız".percent_encode()}").text_at("status") == "carrier"
    expect statuses(ann) == "B7\u{2800}:testing SARIKIZ:testing Sarıkız:carrier"
  })
}

test "an animal that was saved with a blank in its tag can't be added again without it" {
  with_saved_lab(journals.similar_tags, lab => {
    ann = lab.ann
    refused = register(ann, "B7")
    expect refusal(refused) == "409 similar_tag samples[0]"
    expect refused.text_at("message").contains("B7\u{2800}")
    expect ann.get("/animals/B7").status() == 404
  })
}

// Each row is one letter, with the ways to write it.
table Letter  | forms: Str {
  i           | "i I ı İ i\u{307} I\u{307}"
  i_acute     | "í Í ı\u{301} İ\u{301}"
  i_dot_below | "ị Ị ı\u{323} İ\u{323}"
  z           | "z Z"
  z_dot       | "ż Ż z\u{307}"
}

type Word = List<(Letter, u8)> where 1 <= it.size <= 3
type Words = List<Word> where it.size <= 12

fn spell(word: Word, shift: Size) -> Text {
  var tag = ""
  for (letter, choice) in word {
    forms = letter.forms.words().list()
    tag.add(forms[(choice + shift) % forms.size])
  }

  tag
}

test "a tag is a new animal just when its letters are new, however they're written" (words: Words) {
  with_server(() => {
    _ = open_lab(dilution_limit: 8)
    ann = admit("ann", "rancher")
    var known = List<List<Letter>>()
    for word in words {
      letters = word.map(((letter, _)) => letter)
      for shift in 0..4 {
        expect register(ann, spell(word, shift)).status()
          == if known.has(letters) { 409 } else { 201 }
        known.push_unique(letters)
      }
    }
  })
}

test "no letter makes a second animal when its case is changed" {
  set_time_limit(120s)
  with_server(() => {
    _ = open_lab(dilution_limit: 8)
    ann = admit("ann", "rancher")
    for c in chars_with("Changes_When_Casemapped") {
      tag = "{Int(c)}{c}"
      expect register(ann, tag).status() == 201
      for other in [unicode.upper(tag), unicode.lower(tag)] {
        if other != tag { expect register(ann, other).status() == 409 }
      }
    }
  })
}

test "when similar tags are registered at once, just one is taken" {
  with_server(() => {
    _ = open_lab(dilution_limit: 8)
    (ann, tags) = (admit("ann", "rancher"), ["Kır", "Kir", "KİR"])
    replies = simulate(only: [], () => tasks.map_index(3, i => register(ann, tags[i]).status()))
    expect replies.sorted() == [201, 409, 409]
  })
}

test "a tag that's given twice is refused for that, before anything else" {
  with_server(() => {
    _ = open_lab(dilution_limit: 4)
    ann = admit("ann", "rancher")
    twice = register(ann, "Z z")
    expect twice.text_at("message") == "samples[1]: the tag is given twice"
    expect refusal(twice) == "400 bad_request samples[1]" and statuses(ann) == ""

    expect register(ann, "Y").status() == 201
    samples = [("Y", 500), ("X", 49), ("W", 500), ("W", 500)].map(((tag, volume_ul)) => NewSample {
      tag,
      volume_ul,
    })

    expect refusal(send_samples(ann, samples)) == "400 bad_request samples[3]"
    expect refusal(register(ann, "Y")) == "409 already_sampled samples[0]"
    expect statuses(ann) == "Y:waiting"
  })
}

table Cow | tags: Str {
  bess    | "Bess,BESS, bess\u{a0}"
  zoe     | "Zoë,ZOË,zoe\u{308}"
  gross   | "Groß,GROSS,gross "
  seven   | "7, 7,7 "
}

data Entry { cow: Cow, spelling: u8, is_too_small: Bool }
type Entries = List<Entry> where 1 <= it.size <= 6

test "a registration gets 400 just when it names an animal twice, whatever else is wrong with it" (
  entries: Entries,
  is_set_up: Bool,
) {
  with_server(() => {
    ann = admit("ann", "rancher")
    if is_set_up {
      _ = open_lab(dilution_limit: 8)
      expect register(ann, "Bess").status() == 201
    }

    before = statuses(ann)
    reply = send_samples(ann, entries.map(entry => NewSample {
      tag: entry.cow.tags.split(',').list()[entry.spelling % 3],
      volume_ul: if entry.is_too_small { 49 } else { 500 },
    }))

    for index, entry in entries {
      if entries[..index].any(earlier => earlier.cow == entry.cow) {
        expect refusal(reply) == "400 bad_request samples[{index}]" and statuses(ann) == before
        return
      }
    }

    expect reply.status() != 400
  })
}
