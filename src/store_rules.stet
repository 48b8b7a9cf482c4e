// What no change to the stored data may do, whichever function makes it. These rules look at the
// rows for themselves. Don't merge them with the changes that they check.
part of state

pub State is saved_state.Stored {
  // This runs after every change, and nothing is saved if a rule is broken.
  fn rules(before: State, after: State, edit tx: saved_state.Tx) {
    kept_notices = tx.keeps_rule(
      "a notice is never changed or removed",
      after.inboxes.keeps_all_of(before.inboxes),
    )
    proved require kept_notices

    stays_final = after.progress.all_changes(
      before.progress,
      (sheet, earlier, later) => match (earlier, later) {
        (none, _) => not before.closed.has(sheet)
        (some(_), none) => after.closed.has(sheet)
        (some(first), some(second)) => keeps_final_statuses(first, second)
      },
    )
    kept_final = tx.keeps_rule("finished and spoiled are final", stays_final)
    proved require kept_final

    kept_closed =
      tx.keeps_rule("a sheet stays closed", after.closed.all_old_rows(before.closed, _ => false))
    proved require kept_closed

    kept_orders = tx.keeps_rule(
      "an item stays ordered, is never raised, and keeps its count",
      after.orders.keeps_all_of(before.orders),
    )
    proved require kept_orders

    if not tx.skips_proof {
      proved require if before.has_sound_sheets_and_inboxes() {
        after.has_sound_sheets_and_inboxes()
      }

      proved require if before.counts_match_sheets_and_inboxes() {
        after.counts_match_sheets_and_inboxes()
      }

      // No change takes back a finished copy.
      proved require if before.counts_match_sheets_and_inboxes() {
        every item: Item { after.orders.done(item) >= before.orders.done(item) }
      }
    }
  }
}

fn keeps_final_statuses(before: Progress, after: Progress) -> Bool {
  for index, status in before.statuses {
    if status.is_final() and after.statuses.get(index) != status { return false }
  }

  true
}
