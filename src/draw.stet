// Draws a sample from a seed. README.md gives the same method in Python, for auditors, so changing
// it would stop them from repeating the samples that are already stored.
import sha256

pub const max_population = 10_000

pub type Percent = Int where 1 <= it <= 100
pub type Population = Int where 0 <= it <= max_population

// Returns which of the places from 0 up to `population` are picked.
pub fn picks(seed: Str, population: Population, percent: Percent) -> List<Int> {
  // The share is met, and one pick fewer wouldn't meet it.
  claim result.size * 100 >= population * percent > (result.size - 1) * 100

  // Nothing is picked twice, or from outside.
  claim every i in 0..result.size {
    0 <= result[i] < population and every j in 0..i { result[j] < result[i] }
  }

  // This is Knuth's selection sampling, in which every place has the same chance.
  wanted = (population * percent).ceil_div(100)
  var picked = List<Int>()
  for place in 0..population {
    invariant 0 <= wanted - picked.size <= population - place

    if roll(seed, place) % (population - place) < wanted - picked.size { picked.push(place) }
  }

  picked
}

// A number of 48 bits, which is too many for the remainder above to have any bias that matters.
fn roll(seed: Str, place: Int) -> Size {
  Size((sha256.sha256("{seed}:{place}").be64(0) else panic("a hash has 32 bytes")) >> 16)
}
