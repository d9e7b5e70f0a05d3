// Why a line's variants never have a hole: a new server has none, and adding the next leaves none.
part of state

pub proof fn new_state_has_no_holes() { claim State {}.has_no_holes() }

pub proof fn next_number_leaves_no_hole(before: State, after: State, added: VariantKey) {
  require after.variants.differs_only_at(before.variants, added)
  require before.variants.row(added) is none and after.variants.row(added) is not none
  require added.4 == before.variants.count_in(:under((added.0, added.1, added.2, added.3))) + 1
  claim if before.has_no_holes() { after.has_no_holes() }

  // The new variant raises its own line's count by one, and no other line's.
  prove every key: LineKey {
    is_its_line = key == (added.0, added.1, added.2, added.3)
    after.variants.count_in(:under(key))
      == before.variants.count_in(:under(key)) + if is_its_line { 1 } else { 0 }
  }
}
