// A breakfast in progress: the juice that's afloat, the loop and the snips that are left.
import json { Json }
import ./blob { Air, Blob, Drops, aged }
import ./geometry { Point }
import ./shares { Shares, divide }
import ./thread { Loop, loop_radius }

pub type Cabin {
  pub readonly blobs: List<Blob>,
  pub readonly thread: Loop,
  pub readonly snips_left: Size,
  pub readonly total_drops: Drops,
  air: Air,
}
  claim @blobs.sum(blob => blob.drops) == @total_drops

// A blob that a snip divides, as it was at the press, and what each side gets.
pub data Cut { blob: Blob, shares: Shares }

// Two blobs as they were when they met, and the one that they became.
pub data Merge { first: Blob, second: Blob, made: Blob }

pub fn Cabin.new(juice: Blob, thread: Loop, snips: Size, air: Air) -> Cabin {
  claim result.total_drops == juice.drops and result.snips_left == snips
  claim identical(result.blobs, [juice]) and identical(result.thread, thread)

  Cabin { blobs: [juice], thread, snips_left: snips, total_drops: juice.drops, air }
}

// All that playing changes in a cabin.
pub data Snapshot { blobs: List<Blob>, thread: Loop, snips_left: Size }
pub Snapshot is Json

pub fn Cabin.snapshot(self) -> Snapshot {
  claim identical(result, Snapshot { blobs: @blobs, thread: @thread, snips_left: @snips_left })

  Snapshot { blobs: @blobs, thread: @thread, snips_left: @snips_left }
}

// This cabin as it was saved later on, or none if its juice or its loop couldn't be like that.
pub fn Cabin.restored(self, saved: Snapshot) -> Cabin? {
  claim if result is some(cabin) {
    identical(cabin.snapshot(), saved) and cabin.total_drops == @total_drops
  }

  Snapshot { blobs, thread, snips_left } = saved
  if blobs.sum(blob => blob.drops) != @total_drops or not blobs.all(blob => blob.is_possible()) {
    return none
  }

  if thread.rigging != @thread.rigging or not thread.is_possible() { return none }
  Cabin { ..self, blobs, thread, snips_left }
}

pub fn Cabin.portions(self) -> List<Size> {
  claim result == drops_in(@blobs)
  claim result.sum() == @total_drops

  @blobs.map(blob => Size(blob.drops))
}

pub fn Cabin.can_snip(self) -> Bool {
  claim result == (@snips_left >= 1 and @thread.seconds_until_open <= 0.0)

  @snips_left > 0 and @thread.is_open()
}

pub fn Cabin.lead_loop_to(edit self, place: Point) {
  // This comes between frames, so it mustn't change what a press would cut.
  claim identical(self, Cabin { ..old self, thread: @thread })
  claim identical(@thread.line(), old @thread.line()) and @can_snip() == old @can_snip()

  @thread.lead_to(place)
}

// The cuts that a press would make now.
pub fn Cabin.cuts_on_offer(self) -> List<Cut> {
  claim if not @can_snip() { result.is_empty() }
  claim if @can_snip() {
    identical(
      result.map(cut => cut.blob),
      @blobs.filter(blob => drops_after_snip(blob, @thread).size == 2),
    )
  }

  // The meter never promises what the snip won't give.
  claim every cut in result {
    drops_after_snip(cut.blob, @thread) == [cut.shares.behind, cut.shares.in_front]
  }

  if not @can_snip() { return [] }
  @blobs.filter_map(blob => {
    shares = divide(blob.drops, blob.outline(), @thread.line())
    is_cut = @thread.rings(blob) and shares.behind > 0 and shares.in_front > 0
    if is_cut { Cut { blob, shares } } else { none }
  })
}

// Snaps the loop shut, which divides every blob that's in it. If there's none, no snip is spent.
pub fn Cabin.snip(edit self) {
  claim @total_drops == old @total_drops
  claim if not old @can_snip() { identical(self, old self) }
  claim if old @can_snip() {
    drops_in(@blobs) == (old @blobs).flat_map(blob => drops_after_snip(blob, old @thread))
  }

  claim @snips_left == old @snips_left - (if @blobs.size > old @blobs.size { 1 } else { 0 })

  // Whatever the loop does, there's no way to get another portion for free.
  claim @blobs.size <= old @blobs.size or @snips_left < old @snips_left

  // A second press does nothing until time has passed.
  claim not @can_snip()

  if not @can_snip() { return }
  pieces = cut_all(@blobs, @thread)
  if pieces.size > @blobs.size { @snips_left -= 1 }
  @blobs = pieces
  @thread.snap()
}

fn cut_all(blobs: [Blob], thread: Loop) -> List<Blob> {
  claim result.sum(blob => blob.drops) == blobs.sum(blob => blob.drops)
  claim drops_in(result) == blobs.flat_map(blob => drops_after_snip(blob, thread))

  var pieces = List<Blob>()
  for blob in blobs {
    if thread.rings(blob) and blob.split(thread.line()) is some((behind, in_front)) {
      pieces.push(behind)
      pieces.push(in_front)
    } else {
      pieces.push(blob)
    }
  }

  pieces
}

spec fn drops_in(blobs: [Blob]) -> [Size] { blobs.map(blob => Size(blob.drops)) }

spec fn drops_after_snip(blob: Blob, thread: Loop) -> [Size] {
  fair = divide(blob.drops, blob.outline(), thread.line())
  is_cut = thread.rings(blob) and fair.behind > 0 and fair.in_front > 0
  if is_cut { [fair.behind, fair.in_front] } else { [Size(blob.drops)] }
}

// Lets time pass, and returns the merges that happened.
pub fn Cabin.advance(edit self, seconds: F64) -> List<Merge> {
  claim @total_drops == old @total_drops and @snips_left == old @snips_left
  claim @blobs.size == old @blobs.size - result.size
  claim none_meet(@blobs)
  claim every merge in result { is_sound(merge) }
  claim differs_only_by(result, all_drifted(old @blobs, seconds, @air, @thread), @blobs)

  // Portions that are kept apart stay just as they were cut.
  claim if none_meet(all_drifted(old @blobs, seconds, @air, @thread)) {
    drops_in(@blobs) == drops_in(old @blobs)
  }

  @thread.advance(seconds)
  @blobs = all_drifted(@blobs, seconds, @air, @thread)
  merge_all(edit @blobs)
}

fn all_drifted(blobs: [Blob], seconds: F64, air: Air, thread: Loop) -> List<Blob> {
  claim drops_in(result) == drops_in(blobs)
  claim every i, blob in blobs { identical(result[i].partings, aged(blob.partings, seconds)) }

  var moved: List<Blob> = blobs
  for edit blob in moved { blob.advance(seconds, air_at(blob.center, air, thread)) }
  drifted = copy moved
  for i, edit blob in moved {
    for j, other in drifted {
      if j != i { blob.make_way_for(other, seconds) }
    }
  }

  moved
}

// A clipped loop can't go after the juice, so the fans hurry back whatever has drifted past it.
fn air_at(place: Point, air: Air, thread: Loop) -> Air {
  if thread.rigging != :clipped { return air }
  is_far = (place - thread.center).length() > loop_radius
  if is_far { Air { ..air, breeze: air.breeze * 2.5 } } else { air }
}

fn merge_all(edit blobs: List<Blob>) -> List<Merge> {
  claim blobs.sum(blob => blob.drops) == (old blobs).sum(blob => blob.drops)
  claim blobs.size == old blobs.size - result.size
  claim none_meet(blobs)
  claim every merge in result { is_sound(merge) }
  claim differs_only_by(result, old blobs, blobs)
  claim if none_meet(old blobs) { identical(blobs, old blobs) }
  claim terminates

  var merges = List<Merge>()
  while find_meeting(blobs) is some((earlier, later)) {
    second = blobs.remove(later)
    made = blobs[earlier].merged_with(second)
    first = replace(edit blobs[earlier], made)
    merges.push(Merge { first, second, made })
  }

  merges
}

spec fn is_sound(merge: Merge) -> Bool {
  merge.first.meets(merge.second) and merge.made.drops == merge.first.drops + merge.second.drops
}

// No blob is lost, gained or altered, apart from those that the merges used up and made.
spec fn differs_only_by(merges: [Merge], before: [Blob], after: [Blob]) -> Bool {
  every blob: Blob {
    made = merges.map(merge => merge.made).count_of(blob)
    used_up = merges.map(merge => merge.first).count_of(blob)
      + merges.map(merge => merge.second).count_of(blob)
    after.count_of(blob) == before.count_of(blob) + made - used_up
  }
}

fn find_meeting(blobs: [Blob]) -> (Int, Int)? {
  claim (result is none) == none_meet(blobs)
  claim if result is some((earlier, later)) {
    0 <= earlier < later < blobs.size and blobs[earlier].meets(blobs[later])
  }

  for later in 0..blobs.size {
    for earlier in 0..later {
      if blobs[earlier].meets(blobs[later]) { return (earlier, later) }
    }
  }

  none
}

spec fn none_meet(blobs: [Blob]) -> Bool {
  every later in 0..blobs.size {
    every earlier in 0..later { not blobs[earlier].meets(blobs[later]) }
  }
}
