import server/scenarios
import ./scenes { admit, all_pages, open_lab, register, with_server }

with scenarios

test "a herd's pages have each of its animals once, and another's cursor shows none of them" {
  with_server(() => {
    _ = open_lab(dilution_limit: 8)
    (ann, bo) = (admit("ann", "rancher"), admit("bo", "rancher"))
    tags = List.filled_by(203, i => i.zero_pad(3))
    expect register(ann, tags.join(" ")).status() == 201
    _ = register(bo, "zed")
    expect all_pages(ann, "/animals", "animals", "tag") == tags

    cursor = ann.get("/animals").text_at("next").percent_encode()
    page = bo.get("/animals?from={cursor}")
    expect page.int_at("animals.size") == 1 and page.text_at("animals.0.tag") == "zed"
  })
}
