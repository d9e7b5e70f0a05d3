// The rules that every change to the stored data has to follow.
part of state

pub State is saved_state.Stored {
  keeps_members = true

  // This runs after every change, whichever route made it. If a rule is broken, nothing is saved.
  fn rules(before: State, after: State, edit tx: Tx) {
    // A new table won't compile until it's listed here.
    State { circles: _, seats: _, poems: _, stanzas: _, variants: _, readings: _ } = after

    keep_circle_rules(before, after, edit tx)
    keep_seat_rules(before, after, edit tx)
    keep_poem_and_stanza_rules(before, after, edit tx)
    keep_variant_rules(before, after, edit tx)
    keep_new_variant_rules(before, after, edit tx)
    keep_reading_rules(before, after, edit tx)
    keep_owner_rule(before, after, edit tx)

    // The routes that list a line's variants rely on this.
    if not tx.skips_proof {
      proved require if before.has_no_holes() { after.has_no_holes() }
    }

    guard_quotas(before, after, edit tx)
  }
}

fn keep_circle_rules(before: State, after: State, edit tx: Tx) {
  State { circles, .. } = after

  hosted_by_founder = circles.all_changes(before.circles, (id, was, _) => {
    was is none and after.is_host(id, tx.user_id)
  })

  kept_hosted_by_founder =
    tx.keeps_rule("a circle's founder is its host for good", hosted_by_founder)
  proved require kept_hosted_by_founder
}

fn keep_seat_rules(before: State, after: State, edit tx: Tx) {
  State { seats, .. } = after

  seated_by_host = seats.all_changes(before.seats, ((circle, member), _, now) => {
    if now is not none { return after.is_host(circle, tx.user_id) }
    not after.is_host(circle, member)
      and (member == tx.user_id or after.is_host(circle, tx.user_id))
  })

  kept_seated_by_host =
    tx.keeps_rule("only the host admits or dismisses a member, and the host stays", seated_by_host)
  proved require kept_seated_by_host
}

fn keep_poem_and_stanza_rules(before: State, after: State, edit tx: Tx) {
  State { poems, stanzas, .. } = after

  form_is_fixed = poems.all_changes(before.poems, ((circle, _), was, _) => {
    was is none and before.is_host(circle, tx.user_id)
  })
    and stanzas.all_changes(before.stanzas, ((circle, _, _), was, _) => {
      was is none and before.is_host(circle, tx.user_id)
    })

  kept_form_is_fixed =
    tx.keeps_rule("the host sets a poem's form, and it never changes", form_is_fixed)
  proved require kept_form_is_fixed

  // Rows are never removed, so numbers that stay within their count can't leave a hole.
  stanzas_in_order = stanzas.all_changes(before.stanzas, ((circle, poem, number), _, _) => {
    poems.has((circle, poem)) and 1 <= number <= stanzas.count_under((circle, poem))
  })

  kept_stanzas_in_order =
    tx.keeps_rule("a stanza is in a poem, and is numbered with no hole", stanzas_in_order)
  proved require kept_stanzas_in_order
}

fn keep_variant_rules(before: State, after: State, edit tx: Tx) {
  State { seats, variants, .. } = after

  lines_are_kept = variants.all_changes(before.variants, ((circle, _, _, _, _), was, now) => {
    if was is none { return true }
    written = was?.read(private_rows.read_as(circle)) else return false
    now?.read(private_rows.read_as(circle)) == Variant { ..written, is_withdrawn: true }
  })

  kept_lines_are_kept =
    tx.keeps_rule("a variant is never removed, and only changes by withdrawal", lines_are_kept)
  proved require kept_lines_are_kept

  withdrawn_by_poet = variants.all_changes(before.variants, ((circle, _, _, _, _), was, _) => {
    was is none or was?.read(private_rows.read_as(circle))?.poet == tx.user_id
  })

  kept_withdrawn_by_poet = tx.keeps_rule("only its poet withdraws a variant", withdrawn_by_poet)
  proved require kept_withdrawn_by_poet

  written_or_withdrawn_by_member = variants.all_changes(
    before.variants,
    ((circle, _, _, _, _), _, now) => {
      seats.has((circle, tx.user_id))
        and now?.read(private_rows.read_as(circle))?.poet == tx.user_id
    },
  )

  kept_written_or_withdrawn_by_member = tx.keeps_rule(
    "whoever writes or withdraws a variant is its poet, and a member",
    written_or_withdrawn_by_member,
  )
  proved require kept_written_or_withdrawn_by_member
}

// A withdrawal leaves a variant's key and `rewrites` alone, so these are only about new rows.
fn keep_new_variant_rules(before: State, after: State, edit tx: Tx) {
  State { stanzas, variants, .. } = after

  in_a_stanza = variants.all_changes(before.variants, ((circle, poem, stanza, line, _), was, _) => {
    was is not none or (stanzas.has((circle, poem, stanza)) and 1 <= line <= 4)
  })

  kept_in_a_stanza = tx.keeps_rule("a variant is in one of a stanza's four lines", in_a_stanza)
  proved require kept_in_a_stanza

  variants_in_order = variants.all_changes(
    before.variants,
    ((circle, poem, stanza, line, number), was, _) => {
      was is not none or 1 <= number <= variants.count_under((circle, poem, stanza, line))
    },
  )

  kept_variants_in_order =
    tx.keeps_rule("a line's variants are numbered with no hole", variants_in_order)
  proved require kept_variants_in_order

  rewrites_earlier = variants.all_changes(
    before.variants,
    ((circle, poem, stanza, line, _), was, now) => {
      if was is not none { return true }
      original = now?.read(private_rows.read_as(circle))?.rewrites else return true
      before.variants.has((circle, poem, stanza, line, original))
    },
  )

  kept_rewrites_earlier =
    tx.keeps_rule("a rewrite comes from an earlier variant of its line", rewrites_earlier)
  proved require kept_rewrites_earlier
}

fn keep_reading_rules(before: State, after: State, edit tx: Tx) {
  State { variants, readings, .. } = after

  chosen_by_host = readings.all_changes(before.readings, ((circle, _, _), _, now) => {
    now is not none and before.is_host(circle, tx.user_id)
  })

  kept_chosen_by_host =
    tx.keeps_rule("only the host chooses a reading, and it's never dropped", chosen_by_host)
  proved require kept_chosen_by_host

  made_of_variants = readings.all_changes(before.readings, ((circle, poem, stanza), _, now) => {
    kept = now?.read(private_rows.read_as(circle)) else return false
    [1, 2, 3, 4].all(line => variants.has((circle, poem, stanza, line, kept.variants[line - 1])))
  })

  kept_made_of_variants =
    tx.keeps_rule("a reading is made of its own stanza's variants", made_of_variants)
  proved require kept_made_of_variants

  // This could be broken by keeping a reading, or by withdrawing a variant.
  none_withdrawn = readings.all_changes(before.readings, ((circle, poem, stanza), _, now) => {
    kept = now?.read(private_rows.read_as(circle)) else return false
    [1, 2, 3, 4].all(line => {
      not after.is_kept_and_withdrawn((circle, poem, stanza, line, kept.variants[line - 1]))
    })
  }) and variants.all_changes(before.variants, (key, _, _) => not after.is_kept_and_withdrawn(key))

  kept_none_withdrawn = tx.keeps_rule("a kept reading has no withdrawn variant", none_withdrawn)
  proved require kept_none_withdrawn
}

fn State.is_kept_and_withdrawn(self, key: VariantKey) -> Bool {
  (circle, poem, stanza, line, number) = key
  reader = private_rows.read_as(circle)
  @variants.get(key)?.read(reader)?.is_withdrawn == true
    and @readings.get((circle, poem, stanza))?.read(reader)?.variants.get(line - 1) == number
}

// The other rules already say this of circles, variants and readings, by reading them.
fn keep_owner_rule(before: State, after: State, edit tx: Tx) {
  State { seats, poems, stanzas, .. } = after

  owned_by_circle = seats.all_changes(
    before.seats,
    ((circle, _), _, now) => now is none or now?.owner == circle,
  )
    and poems.all_changes(before.poems, ((circle, _), _, now) => now?.owner == circle)
    and stanzas.all_changes(before.stanzas, ((circle, _, _), _, now) => now?.owner == circle)

  kept_owned_by_circle = tx.keeps_rule("a row belongs to the circle in its key", owned_by_circle)
  proved require kept_owned_by_circle
}

// A request may go over a quota, so these have a message, which is sent with a 409.
fn guard_quotas(before: State, after: State, edit tx: Tx) {
  State { circles, seats, poems, stanzas, variants, readings: _ } = after

  few_circles = circles.count_by(it => it.host, tx.user_id) <= 100
  tx.guard_rule("circles per host", few_circles, message: "You can host 100 circles at most.")

  few_seats =
    seats.all_changes(before.seats, ((circle, _), _, _) => seats.count_under(circle) <= 500)
  tx.guard_rule("members per circle", few_seats, message: "A circle has 500 members at most.")

  few_poems =
    poems.all_changes(before.poems, ((circle, _), _, _) => poems.count_under(circle) <= 1_000)
  tx.guard_rule("poems per circle", few_poems, message: "A circle has 1,000 poems at most.")

  few_stanzas = stanzas.all_changes(before.stanzas, ((_, _, number), _, _) => number <= max_stanzas)
  tx.guard_rule("stanzas per poem", few_stanzas, message: "A poem has 100 stanzas at most.")

  // This bounds the search for fits.
  few_rivals = variants.all_changes(before.variants, ((_, _, _, _, number), _, _) => number <= 200)
  tx.guard_rule("variants per line", few_rivals, message: "A line has 200 variants at most.")

  // So that one poet can't leave the others without room.
  fair_share = variants.all_changes(before.variants, ((circle, poem, stanza, line, _), _, _) => {
    variants.count_by(it => it.poet_and_line, (tx.user_id, (circle, poem, stanza, line))) <= 50
  })

  tx.guard_rule(
    "a poet's share of a line",
    fair_share,
    message: "You can write 50 variants of a line at most.",
  )

  few_variants = variants.count_by(it => it.poet, tx.user_id) <= 100_000
  tx.guard_rule(
    "variants per poet",
    few_variants,
    message: "You can write 100,000 variants at most.",
  )
}
