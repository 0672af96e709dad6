import sim
import ./fixtures { all_blends }
import ./materials
import ./plain { plain_settle }

type Count = Int where 0 <= it <= 6

test "settle agrees with the plain version" (count: Count) {
  offered = all_blends(12).filter(_ => Sim.below(3) > 0)
  stock = materials.by_slot(_ => Sim.below(8 * count + 1))
  start = Set.of(List.filled_by(min(count, offered.size), _ => offered[Sim.below(offered.size)]))
  var fast = start.keys(), plain = start.keys()
  settle(Pool.of(offered.map(weights_of)), edit fast, stock)
  plain_settle(offered, edit plain, stock)
  expect fast == plain
}
