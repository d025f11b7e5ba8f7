// The station's old C module, in legacy/. old_module.c answers the port. Nothing is proved about
// the C, so check what it returns before anyone drives it.
import ./towns { Leg, Town }

pub foreign type Pathfinder

pub port OldModule {
  Pathfinder.open(town: Town) -> Pathfinder

  // The shortest legal drive between two junctions, if there is one.
  Pathfinder.drive(edit self, from: Size, to: Size) -> List<Leg>?

  // The shortest legal drive from any junction in `from` to any goal, if there is one.
  Pathfinder.drive_to_nearest(
    edit self,
    from: [Size],
    is_goal: nonblocking fn(Size) -> Bool,
  ) -> List<Leg>?

  // Always heads for the nearest unchecked street.
  Pathfinder.nearest_first_tour(edit self, station: Size) -> List<Leg>
}
