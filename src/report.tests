import ./driver
import ./model { Junction, Sketch, forward, listed, one_way, town_of, two_way }
import ./towns { Heading, Street }

test "the comparison says so when the old tour wins" {
  town = town_of([listed(one_way(0, 1, 1)), two_way(1, 0, 5), two_way(1, 0, 9)])
  statuses = surveys.survey(town)
  tour = Tour.of(town, statuses, [forward(0), forward(1)]) else panic("that's a tour")
  longer = Tour.of(town, statuses, [forward(0), forward(2)])
  plan = Plan { statuses, nearest_first: tour, balanced: longer, winner: :nearest_first, tour }
  expect verdict(plan) == "The turn list follows the nearest-first tour, which is 4 m shorter."
  expect comparison(town, Plan { ..plan, balanced: none }) == """
    Tour             Total  Inspecting  Connecting  Repeated
    nearest-first      6 m         1 m         5 m       0 m
    balanced       invalid
    The turn list follows the nearest-first tour. The other broke a rule, which is a bug.

    """
}

fn expect_driver_follows(town: Town, tour: Tour) {
  expect driver.follow(town, turn_list(town, tour).trim()) == tour.steps.map(step => driver.Pass {
    way: driver.way_of(town, step.leg),
    is_inspection: step.purpose is :inspect,
  })
}

// There are few names and headings in each town, so that its streets often look alike.
table Name | text: Str {
  prat     | "Prat"
  shouted  | "PRAT"
  colon    | "Colon"
}

type Course = usual | other | blank
data Signposted { sketch: Sketch, name: Name, course: Course }

fn signposted(streets: [Signposted], usual: Heading, other: Heading, station: Junction) -> Town {
  var town = model.sketched(streets.map(street => street.sketch), station)
  for index, drawn in streets {
    town.streets[index].name = drawn.name.text
    town.streets[index].heading = match drawn.course {
      :usual => usual
      :other => other
      :blank => none
    }
  }

  town
}

test "a driver can follow either tour through a drawn town" (
  streets: List<Signposted>,
  usual: Heading,
  other: Heading,
  station: Junction,
) {
  town = signposted(streets, usual, other, station)
  plan = plans.make(town) else panic("there's no plan")
  for tour in [plan.nearest_first, plan.balanced] {
    expect_driver_follows(town, tour else panic("a planner broke a rule"))
  }
}
