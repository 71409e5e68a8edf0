// Bytes that were damaged are refused, and those that were forged do no harm.

import bytes { Bytes }
import crc
import random
import sweeping { Learner, Options, RestoreError }
import ./hall { Move, Place, seen_the_hall }

fn restore(saved: [u8]) -> Learner<Place, Move> { Learner<Place, Move>.restore(saved) }

test "a save is refused if it's cut off, added to, or has any one byte changed" {
  learner = seen_the_hall()
  saved = learner.save()
  expect learner.save() == saved and seen_the_hall().save() == saved
  expect restore(saved).steps() == 3

  expect restore("hello") fails :not_a_save
  expect restore(saved + [0]) fails :damaged
  for at in 0..saved.size {
    expect restore(saved[..at]) fails RestoreError(_)
    var changed = copy saved
    for flipped in 1..=255 {
      changed[at] = saved[at] ^ u8(flipped)
      expect restore(changed) fails RestoreError(_)
    }
  }
}

// It has a loop, lists that vary, an untried action, a time limit and work that's waiting.
fn busy_save() -> List<u8> {
  var learner = seen_the_hall()
  _ = learner.recommend(:hall, [:red, :blue])
  _ = learner.recommend(:hall, [:green])
  learner.observe(:hall, :green, 2.0, :continued(:porch))
  learner.observe(:hall, :green, 2.0, :continued(:hall))
  learner.observe(:hall, :dig, -3.0, :cut_short(:cellar))
  learner.plan(2)
  learner.save()
}

fn without_checksum(saved: [u8]) -> List<u8> { copy saved[..saved.size - 4] }

fn with_checksum(forged: [u8]) -> List<u8> { concat([forged, crc.crc32(0, forged).le_bytes()]) }

test "a save that's cut off or added to is refused, even if its checksum happens to match" {
  whole = without_checksum(busy_save())
  expect restore(with_checksum(whole)).steps() == 6
  expect restore(with_checksum(whole + [0])) fails :damaged
  for size in 0..whole.size {
    expect restore(with_checksum(whole[..size])) fails RestoreError(_)
  }
}

// Unless the forgery is refused, every call has to work, and planning has to come to rest.
fn expect_harmless(forged: [u8]) {
  var learner = restore(with_checksum(forged)) catch _ { return }
  for place in Place.all {
    move = learner.recommend(place, Move.all) else panic("every move is allowed")
    expect learner.recommend_with_margin(place, Move.all, 0.0) == move
    learner.observe(place, move, 1.0, :ended)
    expect learner.best_known(place, Move.all) is not none
  }

  expect_rest(edit learner)
  learner.set_options(Options { discount: 0.25, initial_value: 1.0 })
  expect_rest(edit learner)
  expect restore(learner.save()).steps() == learner.steps()
}

fn expect_rest(edit learner: Learner<Place, Move>) {
  learner.plan(100_000)

  // A real learner with a loop is just as slow to settle, if its discount is almost 1.
  expect learner.backlog() == 0 or learner.options().discount > 0.9
  for (place, moves) in learner.reported() {
    expect moves.all(move => learner.estimate(place, move) is some(value) and value.is_finite())
  }
}

// Changes up to three bytes. Small numbers are the likeliest to pass for ids and counts.
fn scrambled(edit rng: random.Rng, whole: [u8], chance_of_small: F64) -> List<u8> {
  var forged = copy whole
  for _ in 0..rng.between(1, 3) {
    forged[rng.below(whole.size)] = u8(rng.below(if rng.chance(chance_of_small) { 8 } else { 256 }))
  }

  forged
}

test "a forgery with a few bytes changed does no harm" (seed: u32) {
  var rng = random.new(seed)
  whole = without_checksum(busy_save())
  for _ in 0..200 {
    expect_harmless(scrambled(edit rng, whole, chance_of_small: 0.7))
  }
}

// In Stet's format, each of these comes before eight bytes.
const float_tag: u8 = 226
const large_integer_tag: u8 = 31

test "a forgery with an extreme float does no harm" {
  whole = without_checksum(busy_save())
  number =
    each(1.0, -1.0) * each(F64.nan(), F64.infinity(), F64.max_value(), 1e270, 1e250, 5e-324, 0.0)
  for at in 0..whole.size - 8 {
    if whole[at] == float_tag {
      expect_harmless(concat([whole[..at + 1], number.bits().le_bytes(), whole[at + 9..]]))
    }
  }
}

test "a forgery with a huge count, id or size does no harm" {
  whole = without_checksum(busy_save())
  number = u64(each(1 << 56, 1 << 61, Int.max_value() - 1, Int.max_value()))
  for at in 0..whole.size {
    // The top three bits say whether the number is an integer, or the size of something.
    expect_harmless(concat([
      whole[..at],
      [whole[at] | large_integer_tag],
      number.le_bytes(),
      whole[at + 1..],
    ]))
  }
}

data Crate { weights: List<i16>, label: Text? }
type Job is Bytes = rest | carry(crates: List<Crate>, then: Job)

data WideCrate { weights: List<i128>, label: Text? }
type ChangedJob is Bytes = rest | carry(then: ChangedJob, note: Int?, crates: List<WideCrate>)

fn save_job(job: Job) -> List<u8> {
  var learner = Learner<Job, Int>.new()
  learner.observe(job, 0, 1.0, :ended)
  learner.save()
}

test "a forgery does no harm when the types have changed" (seed: u32) {
  var rng = random.new(seed)
  crate = Crate { weights: [-300, 7], label: "tea" }
  whole = without_checksum(save_job(:carry([crate, crate], :carry([], :rest))))
  expect Learner<ChangedJob, i128>.restore(with_checksum(whole)).steps() == 1
  for _ in 0..200 {
    forged = scrambled(edit rng, whole, chance_of_small: 0.5)
    learner = Learner<ChangedJob, i128>.restore(with_checksum(forged)) catch _ { continue }
    expect Learner<ChangedJob, i128>.restore(learner.save()).reported() == learner.reported()
  }
}
