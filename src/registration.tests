import server/scenarios
import ./scenes {
  SentSample, admit, lab_with, open_lab, refusal, register, send_samples, statuses, with_server,
}

with scenarios

test "registering takes a rancher, a lab that's set up, and a tag" {
  with_server(() => {
    ann = admit("ann", "rancher")
    expect register(ann, "a").text_at("error") == "not_set_up"

    for other in [
      open_lab(dilution_limit: 8),
      admit("tess", "technician"),
      admit("vi", "visitor"),
    ] {
      expect register(other, "a").status() == 403
      expect other.get("/animals").status() == 403
    }

    for tag in ["", "\u{a0}", "a".repeat(65)] { expect register(ann, tag).status() == 400 }
  })
}

test "the first entry with a fault is refused, and for its tag before its volume" {
  with_server(() => {
    ann = lab_with("Kır", check_in: false).ann
    samples = [("X", 99), ("Kir", 500)].map(((tag, volume_ul)) => SentSample { tag, volume_ul })
    expect refusal(send_samples(ann, samples)) == "422 too_little samples[0]"
    expect refusal(register(ann, "Kir X", volume_ul: 99)) == "409 similar_tag samples[0]"
    expect refusal(register(ann, "Kır", volume_ul: 99)) == "409 already_sampled samples[0]"
    expect statuses(ann) == "Kır:waiting"
  })
}

test "a tag that's given twice is refused for that, before anything else" {
  with_server(() => {
    _ = open_lab(dilution_limit: 4)
    ann = admit("ann", "rancher")
    twice = register(ann, "Z z")
    expect twice.text_at("message") == "samples[1]: the tag is given twice"
    expect refusal(twice) == "400 bad_request samples[1]" and statuses(ann) == ""

    expect register(ann, "Y").status() == 201
    samples = [("Y", 500), ("X", 49), ("W", 500), ("W", 500)].map(((tag, volume_ul)) => SentSample {
      tag,
      volume_ul,
    })

    expect refusal(send_samples(ann, samples)) == "400 bad_request samples[3]"
    expect refusal(register(ann, "Y")) == "409 already_sampled samples[0]"
    expect statuses(ann) == "Y:waiting"
  })
}

table Cow | tags: Str {
  bess    | "Bess,BESS, bess\u{a0}"
  zoe     | "Zoë,ZOË,zoe\u{308}"
  gross   | "Groß,GROSS,gross "
  seven   | "7, 7,7 "
}

data Entry { cow: Cow, spelling: u8, is_too_small: Bool }
type Entries = List<Entry> where 1 <= it.size <= 6

test "a registration gets 400 just when it names an animal twice, whatever else is wrong with it" (
  entries: Entries,
  is_set_up: Bool,
) {
  with_server(() => {
    ann = admit("ann", "rancher")
    if is_set_up {
      _ = open_lab(dilution_limit: 8)
      expect register(ann, "Bess").status() == 201
    }

    before = statuses(ann)
    reply = send_samples(ann, entries.map(entry => SentSample {
      tag: entry.cow.tags.split(',').list()[entry.spelling % 3],
      volume_ul: if entry.is_too_small { 49 } else { 500 },
    }))

    for index, entry in entries {
      if entries[..index].any(earlier => earlier.cow == entry.cow) {
        expect refusal(reply) == "400 bad_request samples[{index}]" and statuses(ann) == before
        return
      }
    }

    expect reply.status() != 400
  })
}
