// Proves that the reply to a pantry's command gives away nothing about another pantry. Nothing
// calls this code. It's a part of state so that it can put any row at all in the tables.
part of state

type Outcome = replied(Text) | refused(Refusal)

fn outcome_of(edit state: State, pantry: Name, command: PantryCommand, now: Moment) -> Outcome {
  :replied(commands.apply_for_pantry(edit state, pantry, command, now) catch refusal {
    return :refused(refusal)
  })
}

// Adding, changing or removing another pantry's claim, window or notice makes no difference to the
// reply or the refusal. The pallets stay as they are, since their counts are public.
pub fn other_pantries_change_no_reply(
  edit state: State,
  pantry: Name,
  command: PantryCommand,
  now: Moment,
  other_pantry: Name,
  other_key: ClaimKey,
  other_label: Label,
  other_claim: Claim?,
  other_window: Window?,
  other_notice: Notice?,
  other_revision: Int,
) -> Bool fails nothing {
  claim result

  if other_pantry == pantry { return true }
  var changed = copy state
  if other_claim is some(row) {
    // allow(lost-edit): the copy is only there to be compared with the original.
    changed.claims.put((other_pantry, other_key), row)
  } else {
    changed.claims.remove((other_pantry, other_key))
  }

  if other_window is some(window) {
    changed.windows.put(other_pantry, window)
  } else {
    changed.windows.remove(other_pantry)
  }

  if other_notice is some(notice) {
    changed.notices.put((other_pantry, other_label), notice)
  } else {
    changed.notices.remove((other_pantry, other_label))
  }

  changed.revision = other_revision  // This counts everyone's changes, so it's a secret too.

  // A quota counts just the pantry's own claims.
  prove changed.claims_today(pantry, now) == state.claims_today(pantry, now)

  outcome_of(edit state, pantry, command, now) == outcome_of(edit changed, pantry, command, now)
}
