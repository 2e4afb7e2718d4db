// Plays a timeline. A step touches only the pixels that change.

import ./route { Pencil }
import ./timeline { Dab, Timeline, has_no_pixel_twice }

pub type Player {
  pub readonly timeline: Timeline,
  // The frame at `now`, laid out like the shape's ink. The pencil is never drawn in it.
  pub readonly picture: List<u8>,
  pub readonly now: Duration = 0s,
  // The time before the latest `advance` or `seek`.
  pub readonly previous: Duration = 0s,
  // How many of the timeline's dabs are due at each of those times.
  due_now: Size = 0,
  due_previously: Size = 0,
}
  claim 0s <= @now <= @timeline.duration()
  claim splits_at(@timeline.dabs, @due_now, @now)
  claim splits_at(@timeline.dabs, @due_previously, @previous)
  claim @picture.size == @timeline.shape.ink.size
  claim every i, ink in @picture { ink == @timeline.ink_at(i, @now) }

// Starts at 0s, with a blank page.
pub fn Player.new(take timeline: Timeline) -> Player {
  claim identical(result.timeline, old timeline) and result.now == 0s and result.previous == 0s
  claim every ink in result.picture { ink == 0 }

  picture = List.filled(timeline.shape.ink.size, u8(0))
  Player { timeline, picture }
}

// Plays on, as far as the end of the lesson.
pub fn Player.advance(edit self, elapsed: Duration) {
  require elapsed >= 0s

  claim identical(@timeline, old @timeline) and @previous == old @now
  claim @now == min(old @now + elapsed, @timeline.duration())
  claim every i, ink in old @picture { ink == 0 or @picture[i] == ink }
  claim @erased().is_empty()
  claim never allocates

  @seek(@now + elapsed)
}

// Jumps either way. A moment outside the lesson means its start or its end.
pub fn Player.seek(edit self, moment: Duration) {
  claim identical(@timeline, old @timeline) and @previous == old @now
  claim @now == moment.clamp(0s, @timeline.duration())
  claim never allocates

  now = moment.clamp(0s, @timeline.duration())
  due = @timeline.dabs.partition_point(dab => dab.is_due(now))
  if due >= @due_now {
    paint(@timeline.dabs[@due_now..due], edit @picture)
  } else {
    erase(@timeline.dabs[due..@due_now], edit @picture)
  }

  (@previous, @due_previously) = (@now, @due_now)
  (@now, @due_now) = (now, due)
}

fn paint(dabs: [Dab], edit picture: [u8]) {
  claim every i, ink in picture {
    (any dab in dabs { dab.index == i and dab.ink == ink })
      or (ink == (old picture)[i] and every dab in dabs { dab.index != i })
  }

  for dab in dabs { picture[dab.index] = dab.ink }
}

fn erase(dabs: [Dab], edit picture: [u8]) {
  claim every i, ink in picture {
    ink == if any dab in dabs { dab.index == i } { 0 } else { (old picture)[i] }
  }

  for dab in dabs { picture[dab.index] = 0 }
}

// The dabs that the latest `advance` or `seek` painted, for a caller with a canvas of its own.
pub fn Player.painted(self) -> [Dab] {
  claim are_between(result, @timeline.dabs, @previous, @now) and has_no_pixel_twice(result)

  @timeline.dabs[min(@due_previously, @due_now)..@due_now]
}

// The dabs that it erased. Only a seek backward erases any.
pub fn Player.erased(self) -> [Dab] {
  claim are_between(result, @timeline.dabs, @now, @previous) and has_no_pixel_twice(result)

  @timeline.dabs[@due_now..max(@due_previously, @due_now)]
}

pub fn Player.pencil(self) -> Pencil { @timeline.pencil_at(@now) }

pub fn Player.is_finished(self) -> Bool {
  claim result == (@now == @timeline.duration())
  claim if result { @picture == @timeline.shape.ink }

  @now == @timeline.duration()
}

// Whether the first `count` dabs are due, and the rest aren't.
spec fn splits_at(dabs: [Dab], count: Int, now: Duration) -> Bool {
  count <= dabs.size and every i, dab in dabs { (i < count) == dab.is_due(now) }
}

// Whether `chosen` has just those of `all` that come due after `from`, and by `to`.
spec fn are_between(chosen: [Dab], all: [Dab], from: Duration, to: Duration) -> Bool {
  (every dab in chosen { all.has(dab) and from < Duration.from_ms(dab.due_ms) <= to })
    and every dab in all {
      if from < Duration.from_ms(dab.due_ms) <= to { chosen.has(dab) }
    }
}
