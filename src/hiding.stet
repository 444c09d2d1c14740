// Proves that looking up an animal gives away nothing about other ranchers' rows.
part of herd

type Answer = shown(AnimalView) | refused(error.Error)

// Adding, changing or removing another rancher's animal makes no difference to a lookup, even to
// how it's refused. Nothing calls this, since it's only here to be proved.
pub fn hides_other_herds(
  edit state: State,
  caller: SignedIn<Text>,
  tag: Str,
  other: (Text, Text),
  row: Private<Animal>?,
) -> ProofOnly<Bool> fails nothing {
  claim result

  if other.0 == caller.id { return proof_only(true) }
  before = answer_to(state, caller, tag)
  if row is some(stored) { state.animals.put(other, stored) } else { state.animals.remove(other) }
  after = answer_to(state, caller, tag)
  proof_only(identical(before, after))
}

fn answer_to(state: State, caller: SignedIn<Text>, tag: Str) -> Answer {
  :shown(look_up(state, caller, tag) catch refusal { return :refused(refusal) })
}
