// Nothing calls these two, which are here to be proved. As claims on `verdict_on` and `save_next`,
// they'd stop the proofs of `State.rules` from looking inside those functions.
part of revisions

// An edit is merged from the revision that its author saw, into the one that's accepted now.
pub fn merges_the_right_revisions(state: State, viewer: Viewer, sent: Edit) -> ProofOnly<Bool>
    fails nothing {
  claim result

  verdict = verdict_on(state, viewer, sent)
  proof_only(
    state.design_at(viewer.carton_id(), sent.base) is some(base)
      and state.current(viewer.carton_id()) is some(current)
      and identical(verdict, merge.judge(base, current, sent.proposed, sent.named))
  )
}

// A design that's accepted becomes the current one.
pub fn accepting_takes_effect(
  edit state: State,
  tx: Tx,
  viewer: Viewer,
  design: Design,
  author: Str,
) -> ProofOnly<Bool> {
  claim if succeeds { result }

  save_next(edit state, tx, viewer, design, author)
  proof_only(state.current(viewer.carton_id()) is some(current) and design == current)
}
