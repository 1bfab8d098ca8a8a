// Withdraws unsafe food.
part of state

// Takes a pallet off offer for good, and ends its held claims. A repeat changes nothing.
pub fn State.recall(edit self, label: Label, _reason: Reason, now: Moment) {
  var pallet = @pallets.get(label) else fail Refusal.no_such_pallet
  if pallet.status is :recalled { return }
  pallet.status = :recalled
  @save_pallet(label, pallet)

  for (id, row) in @claims.all_with_key(it => it.held_on, label).to_list() {
    @put_back(id, Claim { ..row, status: if now < row.deadline { :cancelled } else { :lapsed } })
  }
}
