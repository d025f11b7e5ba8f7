// Larger generated towns than the model's sketches, for long searches and long turn lists.
import random
import ./model
import ./towns { Heading, Street, Town }

// The range of a district's lengths. Any two `huge` streets add up to more than a u32 holds.
pub table Scale | shortest: Int | longest: Int {
  blocks        | 80            | 160
  tied          | 1             | 2
  huge          | 4_294_967_290 | 4_294_967_295
  mixed         | 1             | 4_294_967_295
}

pub type Percent = Int where 0 <= it <= 100

// A grid of avenues, some of them one-way, with a few diagonals, loops and doubled streets.
// About `listed` percent of its streets are listed.
pub fn draw(columns: Size, rows: Size, scale: Scale, listed: Percent, seed: u64) -> Town {
  var builder = Builder { rng: random.new(seed), scale, listed }
  for row in 0..rows {
    builder.add_avenue("Calle{row}", List.filled_by(columns, at => row * columns + at), :east)
  }

  for column in 0..columns {
    builder.add_avenue("Avenida{column}", List.filled_by(rows, at => at * columns + column), :north)
  }

  for junction in 0..columns * (rows - 1) {
    if junction % columns == 0 or not builder.rng.chance(0.1) { continue }
    if builder.rng.chance(0.5) {
      builder.add_avenue("Diagonal", [junction - 1, junction + columns], :northeast)
    } else {
      builder.add_avenue("Diagonal", [junction, junction + columns - 1], :northwest)
    }
  }

  Town { ..model.town_of(builder.streets), station: builder.rng.below(columns * rows) }
}

type Builder { rng: random.Rng, scale: Scale, listed: Percent, streets: List<Street> = [] }

fn Builder.add_avenue(edit self, name: Str, junctions: [Size], heading: Heading) {
  is_one_way = @rng.chance(0.4)
  is_backward = @rng.chance(0.5)
  for block in 1..junctions.size {
    (near, far) = (junctions[block - 1], junctions[block])
    street = if is_backward {
      Street {
        name,
        from: far,
        to: near,
        meters: 1,
        is_one_way,
        heading: Heading.all[(Int(heading) + 4) % 8],
      }
    } else {
      Street { name, from: near, to: far, meters: 1, is_one_way, heading }
    }

    @add(street)
    if @rng.chance(0.05) { @add(Street { ..street, is_one_way: @rng.chance(0.5) }) }
    if @rng.chance(0.03) { @add(Street { ..street, from: street.to }) }
  }
}

fn Builder.add(edit self, street: Street) {
  @streets.push(Street {
    ..street,
    meters: u32(@rng.between(@scale.shortest, @scale.longest)),
    max_width: if @rng.chance(0.1) { 2.49 } else if @rng.chance(0.1) { 2.5 } else { none },
    is_listed: @rng.below(100) < @listed,
    heading: if @rng.chance(0.1) { none } else { street.heading },
  })
}
