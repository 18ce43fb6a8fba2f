import ./policy { Bytes, short_grace }
import ./replay

// Usage is 5, 11, 10, 12, 12, 12, 6, 6, 6, 20, 20.
const demand: List<Bytes> = [5, 11, 10, 12, 13, 14, 7, 7, 7, 30, 31]

fn bounds(spans: [Span]) -> List<(Int, Int)> { spans.map(span => (Int(span.start), Int(span.end))) }

fn bounds_of(condition: Condition) -> List<(Int, Int)> {
  bounds(find(short_grace, replay.replay(short_grace, demand), condition))
}

expect bounds_of(:above_soft_limit) == [(1, 2), (3, 6), (9, 11)]
expect bounds_of(:in_grace) == [(1, 4), (9, 11)]
expect bounds_of(:out_of_grace) == [(4, 7)]
expect bounds_of(:refused_for(:grace_ran_out)) == [(4, 6)]
expect bounds_of(:refused_for(:hard_limit)) == [(9, 11)]
expect find(short_grace, [], :above_soft_limit).is_empty()

fn blocks_of(history: [Bytes]) -> List<(Int, Int)> {
  bounds(blocks(replay.replay(short_grace, history)))
}

test "a block ends when a write is accepted in full, or with the run" {
  expect blocks_of([21, 10, 11, 40, 41]) == [(0, 2), (3, 5)]
  expect blocks_of([5, 20]).is_empty() and blocks_of([]).is_empty()
}

test "nothing else ends a block" {
  expect blocks_of([21, 21, 22]) == [(0, 3)]      // a minute without a write
  expect blocks_of([40, 30, 50]) == [(0, 3)]      // a deletion, and a write that's cut short
  expect blocks_of([21, 22, 23, 24]) == [(0, 4)]  // another reason for refusal
  expect blocks_of(demand) == [(4, demand.size)]  // a reset
}

test "only a completed recovery window is a reset" {
  expect bounds(recoveries(short_grace, replay.replay(short_grace, demand))) == [(6, 8)]
}

test "with no recovery window, a reset takes the first minute of a dip" {
  lenient = Policy { ..short_grace, recovery_window: 0 }
  expect bounds(recoveries(lenient, replay.replay(lenient, [11, 10, 11, 9, 9]))) == [(1, 2), (3, 4)]
}

test "cropping keeps the parts in the period" {
  stretches = [(0, 2), (3, 6), (7, 8), (9, 12)].map(((start, end)) => Span { start, end })
  expect bounds(crop(stretches, Span { start: 4, end: 10 })) == [(4, 6), (7, 8), (9, 10)]
  expect bounds(crop(stretches, Span { start: 4, end: 5 })) == [(4, 5)]
  expect crop(stretches, Span { start: 2, end: 3 }).is_empty()
  expect crop(stretches, whole(12)) == stretches
}
