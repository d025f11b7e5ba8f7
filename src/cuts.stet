// Chooses where to cut an order of inspections into outings.
import ./budgets { Budget }

// An inspection's length, and those of the shortest drives to it from the station, to it from the
// inspection before it, and home from it.
pub data Stop { meters: Int, out: Int, link: Int, home: Int }

// A way to drive all the stops from some point on. `end` is the first stop after its first outing.
type Choice { outings: Int, driving: Int, end: Size }

fn is_better(a: Choice, b: Choice) -> Bool {
  (a.outings, a.driving, -a.end) < (b.outings, b.driving, -b.end)
}

// Returns each outing's range of stops, as (first, end). The cuts give the fewest outings, then the
// least distance, then the most stops in the earliest outings. Each stop has to fit alone.
pub fn best(budget: Budget, stops: [Stop]) -> List<(Size, Size)> {
  ends = best_ends(budget, stops)
  var ranges = List<(Size, Size)>(), first = 0
  while first < stops.size {
    ranges.push((first, ends[first]))
    first = ends[first]
  }

  ranges
}

// For each stop, where an outing that begins there had best end. It works back from the last stop,
// so the best way to drive the rest is always known.
fn best_ends(budget: Budget, stops: [Stop]) -> List<Size> {
  inspected = running_totals(stops.map(stop => stop.meters))
  linked = running_totals(stops.map(stop => stop.link))

  // A queued choice counts its driving as if it had come along every link so far, so that its rank
  // doesn't depend on where its first outing begins.
  var queue = Heap<Choice>(), ends = List.filled(stops.size, Size(0))
  var rest = Choice { outings: 0, driving: 0, end: stops.size }
  for first, stop in reverse stops {
    driving = linked[first + 1] + stop.home + rest.driving
    queue.push(Choice { outings: rest.outings + 1, driving, end: first + 1 }, is_better)

    shortcut = stop.out - linked[first + 1]
    loop {
      choice = queue.peek() else panic("each stop fits alone")
      end = choice.end
      inspecting = inspected[end] - inspected[first]
      if budget.allows(inspecting, shortcut + linked[end] + stops[end - 1].home) {
        rest = Choice { ..choice, driving: shortcut + choice.driving }
        ends[first] = end
        break
      }

      queue.pop(is_better)  // An outing that began earlier would take at least as long.
    }
  }

  ends
}

// The sum of the first n amounts, for each n from 0 on.
fn running_totals(amounts: [Int]) -> List<Int> {
  var totals: List<Int> = [0]
  for index, amount in amounts { totals.push(totals[index] + amount) }
  totals
}
