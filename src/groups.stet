// Joins the separate groups of due streets, and the station, into one network.
import graph
import ./old_module { Pathfinder }
import ./towns { Leg, Town }

// Returns drives that join the groups. The smallest group is joined to its nearest neighbor until
// one is left, which keeps each search small.
pub fn join(town: Town, due: [Leg], edit pathfinder: Pathfinder) -> List<Leg> {
  var groups = Groups.of(town, due), joins = List<Leg>()
  var queue = Heap.of(groups.members.map((id, members) => (members.size, id)), (a, b) => a < b)
  while groups.members.size > 1 {
    (size, id) = queue.pop((a, b) => a < b) else panic("every group is queued")
    if groups.members.get(id)?.size != size { continue }  // It has been joined since then.

    drive = pathfinder.drive_to_nearest(groups.members[id], junction => {
      groups.ids[junction] is some(other) and other != id
    }) else panic("due streets lead to each other")

    joined = groups.merge(id, drive.map(leg => town.end_of(leg)))
    queue.push((groups.members[joined].size, joined), (a, b) => a < b)
    joins.extend(drive)
  }

  joins
}

// The junctions in each group, and each junction's group if it has one.
type Groups { members: Map<Size, List<Size>>, ids: List<Size?> }

fn Groups.of(town: Town, due: [Leg]) -> Groups {
  var sets = graph.UnionFind.new(), is_needed = List.filled(town.junctions.size, false)
  is_needed[town.station] = true
  for leg in due {
    (start, end) = (town.start_of(leg), town.end_of(leg))
    _ = sets.union(start, end)
    is_needed[start] = true
    is_needed[end] = true
  }

  var groups = Groups { members: Map(), ids: List.filled(town.junctions.size, none) }
  for junction in 0..town.junctions.size {
    if is_needed[junction] { groups.add(sets.find(junction), junction) }
  }

  groups
}

fn Groups.add(edit self, id: Size, junction: Size) {
  @members.get_or_insert(id, []).push(junction)
  @ids[junction] = id
}

// Moves a group, and the junctions on a drive from it, into the group where the drive ends.
// Returns that group.
fn Groups.merge(edit self, id: Size, drive: [Size]) -> Size {
  target = @ids[drive[drive.size - 1]] else panic("a join ends in a group")
  members = @members.swap_remove(id) else panic("a group is only moved once")
  for junction in members + drive[..drive.size - 1] { @add(target, junction) }
  target
}
