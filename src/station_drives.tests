import ./districts { Scale }
import ./expectations { expect_shortest }
import ./model { Junction, Sketch }

fn check_drives(town: Town) {
  drives = StationDrives.of(town)
  meters = model.distances(town)
  for junction in 0..town.junctions.size {
    (out, home) = (meters[town.station][junction], meters[junction][town.station])
    expect (drives.meters_out(junction) else model.no_way) == out
    expect (drives.meters_home(junction) else model.no_way) == home
    expect_shortest(town, town.station, junction, drives.drive_out(junction), out)
    expect_shortest(town, junction, town.station, drives.drive_home(junction), home)
  }
}

test "a drawn town's drives are legal and the shortest" (
  sketches: List<Sketch>,
  station: Junction,
) {
  check_drives(model.sketched(sketches, station))
}

test "a drawn district's drives are legal and the shortest" (scale: Scale, seed: u64) {
  check_drives(districts.draw(5, 5, scale, 0, seed))
}
