// Nothing calls this, which is here to be proved. It compares calls, so it can't be a claim on one.
part of access

// Someone who isn't on a carton is refused, and in the same way whatever is stored, so the refusal
// doesn't even tell them that the carton exists.
pub fn refusals_tell_nothing(
  one: State,
  other: State,
  caller: http.SignedIn<Text>,
  tx: Tx,
  carton: Str,
) -> ProofOnly<Bool> fails nothing {
  claim result

  for_reader = (
    refusal(() => _ = viewer_for(one, caller, carton)),
    refusal(() => _ = viewer_for(other, caller, carton)),
  )
  for_writer = (
    refusal(() => _ = writer_for(one, tx, carton)),
    refusal(() => _ = writer_for(other, tx, carton)),
  )
  proof_only(
    are_alike_for(one, other, (carton, caller.id), for_reader)
      and are_alike_for(one, other, (carton, tx.user_id), for_writer)
  )
}

spec fn are_alike_for(
  one: State,
  other: State,
  seat: (Text, Text),
  refusals: (error.Error?, error.Error?),
) -> Bool {
  one.seats.has(seat)
    or other.seats.has(seat)
    or (refusals.0 is not none and identical(refusals.0, refusals.1))
}

fn refusal(attempt: fn() fails error.Error) -> error.Error? {
  attempt() catch failure { return failure }
  none
}
