// The numbers of the items that someone would care for, with the most wanted first.
pub type Ranking = List<Int>

// Moves `item` to just before `before`, or to the end if that isn't listed. Going by the items and
// not their positions keeps this right when the list has changed on another device.
pub fn move_before(edit ranking: Ranking, item: Int, before: Int?) {
  claim is_permutation(ranking, old ranking)

  _ = ranking.remove(ranking.find(item) else return)
  position = ranking.find_where(other => before == other) else ranking.size
  ranking.insert(position, item)
}
