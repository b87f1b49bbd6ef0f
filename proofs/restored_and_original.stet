// Makes each call on a restored map and on the one that was saved, and compares the results.

part of proved

fn look_up_restored_and_original(
  restored: Subject,
  original: Subject,
  old_ids: [Id],
  key: Text,
  now: Moment,
) -> Bool {
  proved require restored.mirrors(original, old_ids)
  claim result

  next = restored.next_sweep(now)
  original_next = original.next_sweep(now)
  proof expiring.mirrors_look_alike(restored, original, old_ids, now)
  proof expiring.mirrors_look_alike(restored, original, old_ids, next else now)
  proof expiring.mirrors_look_alike(restored, original, old_ids, original_next else now)
  proof expiring.mirrors_list_alike(restored, original, old_ids, old_ids.size, restored.time(now))
  next == original_next
    and restored.get(key, now) == original.get(key, now)
    and restored.has(key, now) == original.has(key, now)
    and restored.keys(now) == original.keys(now)
}

fn call_restored_and_original(
  edit restored: Subject,
  edit original: Subject,
  edit old_ids: List<Id>,
  call: Call,
  now: Moment,
) -> Bool {
  proved require restored.mirrors(original, old_ids)
  claim result and restored.mirrors(original, old_ids)

  match call {
    :put(put) => put_restored_and_original(edit restored, edit original, edit old_ids, put, now)
    :put_dependent(put, depends_on) => put_dependent_restored_and_original(
      edit restored,
      edit original,
      edit old_ids,
      put,
      depends_on,
      now,
    )
    :set_value(key, value) =>
      set_value_restored_and_original(edit restored, edit original, old_ids, key, value, now)
    :touch(key) => touch_restored_and_original(edit restored, edit original, old_ids, key, now)
    :remove(key) => remove_restored_and_original(edit restored, edit original, old_ids, key, now)
    :clear => clear_restored_and_original(edit restored, edit original, old_ids, now)
    :sweep(_) => true
  }
}

fn put_restored_and_original(
  edit restored: Subject,
  edit original: Subject,
  edit old_ids: List<Id>,
  put: Put,
  now: Moment,
) -> Bool {
  proved require restored.mirrors(original, old_ids)
  claim result and restored.mirrors(original, old_ids)

  proof expiring.mirrors_look_alike(restored, original, old_ids, now)
  if restored.get(put.key, now) != original.get(put.key, now) { return false }
  id = original.entries.next_id
  is_same = restored.put(put.key, put.value, now, put.deadline, put.idle)
    == original.put(put.key, put.value, now, put.deadline, put.idle)
  proof expiring.mirrors_store_alike(
    old restored,
    old original,
    restored,
    original,
    old_ids,
    put.key,
    now,
  )
  old_ids.push(id)
  is_same
}

fn put_dependent_restored_and_original(
  edit restored: Subject,
  edit original: Subject,
  edit old_ids: List<Id>,
  put: Put,
  depends_on: [Text],
  now: Moment,
) -> Bool {
  proved require restored.mirrors(original, old_ids)
  claim result and restored.mirrors(original, old_ids)

  proof expiring.mirrors_look_alike(restored, original, old_ids, now)
  id = original.entries.next_id
  outcome = try_put(edit original, put, depends_on, now)
  is_same = try_put(edit restored, put, depends_on, now) == outcome
  if outcome is :stored(_) {
    proof expiring.mirrors_store_alike(
      old restored,
      old original,
      restored,
      original,
      old_ids,
      put.key,
      now,
    )
    old_ids.push(id)
  }

  is_same
}

fn set_value_restored_and_original(
  edit restored: Subject,
  edit original: Subject,
  old_ids: [Id],
  key: Text,
  value: Int,
  now: Moment,
) -> Bool {
  proved require restored.mirrors(original, old_ids)
  claim result and restored.mirrors(original, old_ids)

  proof expiring.mirrors_look_alike(restored, original, old_ids, now)
  set_value(edit restored, key, value, now) == set_value(edit original, key, value, now)
}

fn touch_restored_and_original(
  edit restored: Subject,
  edit original: Subject,
  old_ids: [Id],
  key: Text,
  now: Moment,
) -> Bool {
  proved require restored.mirrors(original, old_ids)
  claim result and restored.mirrors(original, old_ids)

  proof expiring.mirrors_look_alike(restored, original, old_ids, now)
  restored.touch(key, now) == original.touch(key, now)
}

fn remove_restored_and_original(
  edit restored: Subject,
  edit original: Subject,
  old_ids: [Id],
  key: Text,
  now: Moment,
) -> Bool {
  proved require restored.mirrors(original, old_ids)
  claim result and restored.mirrors(original, old_ids)

  proof expiring.mirrors_look_alike(restored, original, old_ids, now)
  restored.remove(key, now) == original.remove(key, now)
}

fn clear_restored_and_original(
  edit restored: Subject,
  edit original: Subject,
  old_ids: [Id],
  now: Moment,
) -> Bool {
  proved require restored.mirrors(original, old_ids)
  claim result and restored.mirrors(original, old_ids)

  proof expiring.mirrors_look_alike(restored, original, old_ids, now)
  proof expiring.mirrors_list_alike(restored, original, old_ids, old_ids.size, restored.time(now))
  restored.clear(now) == original.clear(now)
}
