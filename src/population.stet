// Makes up users, and the storage that each would use if there were no quota.
import random
import units { minutes_per_day, minutes_per_hour }
import engine/policy { Bytes }
import extra/perlin

// A user's whole history is held in memory, at about 50 bytes a minute on each core.
pub type Days = Int where 1 <= it <= 3650, "has to be from 1 to 3650"

// Demand stays below 32 times the scale, so this keeps it within an Int.
pub type Scale = Int where 1 <= it <= 1 << 57

pub type UserNumber = Int where it >= 1

// `scale` is the number of bytes around which the busier users hover.
pub data Population { seed: u64, scale: Scale, days: Days }

// The smooth parts of demand are worked out this many minutes apart, and joined by straight lines.
// That's much quicker than sampling the noise every minute, and its finest detail takes hours.
const sample_spacing = 15

// Returns the user's demand in each minute. It depends only on the population and the user's
// number, and more days only add to its end.
pub fn Population.demand(self, user: UserNumber) -> List<Bytes> {
  var rng = random.stream(@seed, user)
  trend = Trend.draw(edit rng)
  length = @days * minutes_per_day
  var levels = trend.levels(length)
  add_bursts(edit levels, edit rng)
  levels.map(level => Bytes((level * F64(@scale)).to_int() else panic("a level is below 32")))
}

// A user's usage between bursts. A level is a multiple of the population's scale.
type Trend { first_level: F64, daily_growth: F64, wander: perlin.Noise, wander_share: F64 }

fn Trend.draw(edit rng: random.Rng) -> Trend {
  Trend {
    first_level: uniform(edit rng, 0.35, 0.9),
    daily_growth: uniform(edit rng, 0.0, 0.005),
    wander: perlin.Noise {
      grid_spacing: uniform(edit rng, 4.0, 12.0) * F64(minutes_per_day),
      seed: rng.next(),
      octaves: 5,
    },
    wander_share: uniform(edit rng, 0.1, 0.4),
  }
}

fn Trend.level_at(self, minute: Int) -> F64 {
  grown = @first_level + @daily_growth * F64(minute) / F64(minutes_per_day)
  grown * (1.0 + @wander_share * @wander.sample(F64(minute), 0.0))
}

fn Trend.levels(self, length: Size) -> List<F64> {
  samples = List.filled_by(length / sample_spacing + 2, at => @level_at(at * sample_spacing))
  List.filled_by(length, minute => {
    at = minute / sample_spacing
    progress = F64(minute % sample_spacing) / F64(sample_spacing)
    samples[at] + (samples[at + 1] - samples[at]) * progress
  })
}

// Data that's written quickly, kept for a while and then deleted. Its lengths are in minutes.
type Burst { height: F64, rise: Int, hold: Int, fall: Int }

fn Burst.draw(edit rng: random.Rng) -> Burst {
  // Most bursts are small and are gone within two days, but a few are large or linger.
  is_large = rng.chance(0.2)
  lingers = rng.chance(0.25)
  Burst {
    height: uniform(edit rng, 0.1, if is_large { 0.9 } else { 0.4 }),
    rise: rng.between(minutes_per_hour, 10 * minutes_per_hour),
    hold: rng.between(minutes_per_hour, minutes_per_day * (if lingers { 9 } else { 1 })),
    fall: rng.between(minutes_per_hour, 12 * minutes_per_hour),
  }
}

fn Burst.length(self) -> Int { @rise + @hold + @fall }

fn Burst.level_at(self, elapsed: Int) -> F64 {
  progress = if elapsed < @rise {
    F64(elapsed) / F64(@rise)
  } else if elapsed < @rise + @hold {
    1.0
  } else {
    F64(@length() - elapsed) / F64(@fall)
  }

  @height * progress * progress * (3.0 - 2.0 * progress)  // This eases in and out.
}

// Adds bursts one after another, so that they never overlap.
fn add_bursts(edit levels: [F64], edit rng: random.Rng) {
  longest_gap = rng.between(8, 40) * minutes_per_day
  var start = rng.below(longest_gap)
  while start < levels.size {
    burst = Burst.draw(edit rng)
    for minute in start..min(start + burst.length(), levels.size) {
      levels[minute] += burst.level_at(minute - start)
    }

    start += burst.length() + rng.below(longest_gap)
  }
}

fn uniform(edit rng: random.Rng, low: F64, high: F64) -> F64 { low + (high - low) * rng.float() }
