// Removing a veterinarian, which only whoever starts the server can do.
import logging
import settings
import server/members
import server/rules
import ./access { Role }
import ./state { database }

// Makes the veterinarian whom REMOVE_VET names a visitor, unless there's no other. Call it before
// serving, so that no role can change between the checks and the removal.
pub fn remove_from_env() {
  name = settings.text("REMOVE_VET") else return
  people = database.members()
  vets = people.list().items.filter(member => member.role == Role.veterinarian.rank)
  id = people.by_name(name)?.id
  leaver = vets.first_where(vet => vet.id == id)
    else return logging.warn("REMOVE_VET is ignored, since {name} isn't a veterinarian")
  if vets.size == 1 {
    return logging.warn("REMOVE_VET is ignored, since {name} is the only veterinarian")
  }

  database.change(rules.no_caller(), (_, tx) => {
    tx.allow_when_full()
    members.set_role(edit tx, leaver.id, Role.visitor.rank, members.allowed_by_app(), database)
    members.end_sessions(edit tx, leaver.id, members.allowed_by_app(), database)
  })
}
