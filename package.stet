stet 55 sha384:26ddffcae810c9e652173bd82c143449b901fbec22662ef3d37be99e9c436ea6b13803723d2f2c6d0cbd96cded67af8a

// All that this program may access. If its code needs more, stet check says what to add.
limits src/main.stet
  may listen on ($HOST or 127.0.0.1):($PORT or 8080)
  may read $BACKUP_SENT
  // `including` lets an operator link a subfolder to another disk, which they name in MORE_DATA.
  may edit ($DATA or data) including $MORE_DATA
  nobody may use saved_state.Tx.skip_proof
  // These copy each row of a walk, and a change gets only about a second. Use the row's `read`.
  only deps/server may use store.IterRow.value, store.IndexRow.value, store.Iter.values
  only deps/server may use store.Iter.to_list, store.Iter.to_map
  // A meeting's proposals and versions pile up for good, so they're only walked a page at a time.
  // A change finds those that it needs by key or by an index.
  only src/minutes_routes, src/proposal_routes, deps/server may use store.Iter.under
  only src/access, src/state may use src/state.State.token_holder
