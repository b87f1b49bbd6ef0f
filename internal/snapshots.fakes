// Writes a snapshot as `write` does, whether or not it could be restored.
pub fn forge<K: Bytes<Anywhere> + Owned, V: Bytes<Anywhere> + Owned>(
  latest: Moment?,
  departed: Map<Id, Departure<K>>,
  held: Map<Id, Entry<K, V>>,
) -> List<u8> fails AtFault {
  framed(encode_all(latest, departed, held))
}
