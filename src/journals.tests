// Data that earlier releases saved, for scenes that show that it still works.
import ./scenes { Lab, admit, all_pages, give_password, log_in, with_server }

// From before a job could be withdrawn. The limit is 8, and eight samples are in one open job.
pub const pool_of_eight: [u8] = embed "fixtures/pool_of_eight.journal"

// From before there was a check-in. A1 to A4 are in one open job, and A5 is waiting.
pub const five_samples: [u8] = embed "fixtures/five_samples.journal"

// From before a pooled tube could be rejected. A1 to A4 are in one open job.
pub const job_of_four: [u8] = embed "fixtures/job_of_four.journal"

// A3 and A4 tested positive together, A3 tested negative alone, and A4's tube was rejected.
pub const broken_tube: [u8] = embed "fixtures/broken_tube.journal"

// A3 and A4 were rejected from a positive pool, and their new samples are waiting and expected.
pub const sampled_again: [u8] = embed "fixtures/sampled_again.journal"

// It has tags that would now be refused.
pub const similar_tags: [u8] = embed "fixtures/similar_tags.journal"

// Starts the server on a journal, and signs in as the Ann whose animals it has.
pub fn with_saved_lab(journal: [u8], scene: fn(Lab)) {
  with_server(files: [("data/state.1", journal)], () => {
    vet = log_in("vet")
    names = all_pages(vet, "/people", "people", "name")
    ids = all_pages(vet, "/people", "people", "id")
    ann_id = ids[names.find("ann") else panic("every journal has Ann")]

    // A scene can't check a password that was hashed outside it.
    expect give_password(vet, ann_id, "ann password").status() == 200
    scene(Lab { vet, ann: log_in("ann"), tess: admit("tess", "technician") })
  })
}
