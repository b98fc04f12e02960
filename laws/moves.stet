// What's proved of a VebMap's moves, beyond the claims of `move` itself.

import /veb { VebMap }

// Whatever keys a move is given, each value is still in the map afterward or is handed back.
pub fn move_loses_no_value(edit map: VebMap<Text>, old_key: Int, new_key: Int) -> Text? {
  claim succeeds and map.size + Int(result is not none) == old map.size
  claim every key: Int {
    if (old map).value_at(key) is some(value) {
      map.value_at(key) == value or map.value_at(new_key) == value or result == value
    }
  }

  outcome = map.move(old_key, new_key) catch _ { return none }
  if outcome is :replaced(value) { value } else { none }
}

// Moving an entry to a free key and back restores every key's value.
pub fn moving_back_undoes_a_move(edit map: VebMap<Text>, home: Int, away: Int) {
  proved require map.is_used(home) and map.accepts(away) and not map.is_used(away)
  claim succeeds and map.size == old map.size
  claim every key: Int { map.value_at(key) == (old map).value_at(key) }

  _ = map.move(home, away)
  _ = map.move(away, home)
}
