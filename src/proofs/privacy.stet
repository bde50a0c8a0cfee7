// Proves that what a player reads of their courses doesn't depend on anyone else's. Nothing calls
// this code.
part of entries

type Outcome<T, E> = replied(T) | refused(E)

fn outcome<T, E>(f: fn() -> T fails E) -> Outcome<T, E> {
  :replied(f() catch failure { return :refused(failure) })
}

// The states have the same towns, and the player's own rows are the same. All else may differ.
spec fn look_alike(a: State, b: State, player_id: Text) -> Bool {
  identical(a.weeks, b.weeks) and every key: EntryKey {
    if key.0 == player_id {
      identical(a.entries.row(key), b.entries.row(key))
        and identical(a.measurements.row(key), b.measurements.row(key))
    }
  }
}

pub fn map_shows_no_other_course(
  a: State,
  b: State,
  player: SignedIn<Text>,
  town_id: Str,
  night: Date,
) -> ProofOnly<Bool> fails nothing {
  proved require look_alike(a, b, player.id)
  claim result

  in_a = outcome(() => own_map(a, player, town_id, night))
  in_b = outcome(() => own_map(b, player, town_id, night))
  proof_only(identical(in_a, in_b))
}

pub fn list_shows_no_other_course(
  a: State,
  b: State,
  player: SignedIn<Text>,
  town_id: Str,
) -> ProofOnly<Bool> fails nothing {
  proved require look_alike(a, b, player.id)
  claim result

  (keys_in_a, keys_in_b) = (own_keys(a, player, town_id), own_keys(b, player, town_id))
  prove every key in keys_in_a { keys_in_b.has(key) }
  prove every key in keys_in_b { keys_in_a.has(key) }
  proof same_members_sorted(keys_in_a, keys_in_b, (x, y) => x < y)
  in_a = outcome(() => own_entries(a, player, town_id))
  in_b = outcome(() => own_entries(b, player, town_id))
  proof_only(identical(in_a, in_b))
}
