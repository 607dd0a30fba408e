import ./fixtures { logbook_on }
import ./geometry { point }
import ./thread { Loop }

fn read_save(text: Str) -> Logbook { json.decode<Logbook>(text) }

fn read_back(logbook: Logbook) -> Logbook { read_save(json.encode(logbook)) }

fn cabin_of(logbook: Logbook) -> Cabin {
  (_, cabin) = logbook.resume() else panic("the tour was dropped")
  cabin
}

// Leads the loop to the middle of the juice, and cuts it.
fn after_a_cut(logbook: Logbook) -> Logbook {
  var cabin = cabin_of(logbook)
  for _ in 0..20 {
    cabin.lead_loop_to(cabin.blobs[0].center)
    _ = cabin.advance(0.05)
  }

  cabin.snip()
  expect cabin.blobs.size == 2
  logbook.with_juice(cabin)
}

test "a logbook gives the morning after those that were served" {
  logbook = Logbook { seed: 1, served: [Entry([25, 27, 38], 1)] }
  (today, cabin) = read_back(logbook).resume() else panic("the tour was dropped")
  expect today.title == "Morning 2" and today.cups() == [33, 23, 34]
  expect cabin.portions() == [90] and cabin.snips_left == 4
}

test "serving enters the morning, and leaves the next one uncut" {
  cut = after_a_cut(Logbook { seed: 1 })
  served = cut.with_serving(cabin_of(cut))
  expect served == Logbook { seed: 1, served: [Entry(cabin_of(cut).portions(), 2)] }
}

test "a tour that has ended has a score, and no morning to carry on with" {
  first = Entry([25, 27, 38], 1)
  (logbook, ending) = each(
    (Logbook { seed: 1, served: [first, Entry([23, 23, 44], 0)] }, "mutiny"),
    (Logbook { seed: 1, served: [first], has_given_up: true }, "gave_up"),
  )
  expect logbook.resume() is none
  expect logbook.replay() is some(tour) and tour.ending?.name == ending and tour.score.stars == 2
}

// This test and the next three have the text that older builds saved.
test "a morning from before seconds stands as it was served, and the next one has them" {
  logbook = read_save(
    `{"seed":1,"served":[{"portions":[28,22,34,6],"snips_left":0}],"afloat":null,"has_given_up":false}`
  )
  (today, cabin) = logbook.resume() else panic("the tour was dropped")
  expect today.cups() == [32, 26, 38] and today.owed == [2, 2, 2] and cabin.total_drops == 96

  served = logbook.served + [Entry([32, 16, 38, 10], 0)]
  (next, _) = read_back(Logbook { ..logbook, served }).resume() else panic("the tour was dropped")
  expect next.title == "Morning 3" and next.owed == [0, 0, 0, 0]
}

test "two mornings from before seconds still lead to the same third" {
  logbook = read_save(
    `{"seed":1,"served":[{"portions":[28,22,34,6],"snips_left":0},{"portions":[32,26,38],"snips_left":0}]}`
  )
  (today, _) = logbook.resume() else panic("the tour was dropped")
  expect today.title == "Morning 3" and today.cups() == [30, 24, 36, 32]
}

test "a mutiny from before seconds isn't undone by them" {
  logbook = read_save(
    `{"seed":1,"served":[{"portions":[30,14,36,10],"snips_left":0}],"afloat":null,"has_given_up":false}`
  )
  expect logbook.replay()?.ending == :mutiny
}

test "a morning from before any two could share a cup stands, and so does its mutiny" {
  saved = read_save(
    `{"seed":1,"served":[{"portions":[30,24,18,18],"snips_left":0,"allows_seconds":true}],"afloat":null,"has_given_up":false}`
  )
  logbook = read_back(saved)
  (today, _) = logbook.resume() else panic("the tour was dropped")
  expect today.cups() == [18, 30, 42] and today.owed == [-12, 6, 6]
  expect logbook.replay()?.score.stars == 1
  mutinous = read_save(
    `{"seed":1,"served":[{"portions":[42,20,14,14],"snips_left":0,"allows_seconds":true}],"afloat":null,"has_given_up":false}`
  )
  expect mutinous.replay()?.ending == :mutiny
}

test "servings that the rules rule out are refused" {
  huge: Size = 1 << 56
  served: List<Entry> = each(
    [Entry([30, 24, 37], 1)],
    [Entry([30, 24, 35], 1)],
    [Entry([30, 24, 36, 0], 0)],
    [Entry([], 0)],
    [Entry(List.filled(200, huge), 0)],
    // One snip can't make three portions, and nothing is served before the first.
    [Entry([30, 24, 36], 2)],
    [Entry([90], 3)],
    [Entry([30, 24, 36], 4)],
    // Nothing comes after a mutiny.
    [Entry([20, 20, 50], 1), Entry([40, 28, 22], 1)],
  )
  expect Logbook { seed: 1, served }.replay() is none
}

type Damage =
  | extra_drop
  | missing_drop
  | no_juice
  | free_snip
  | too_many_snips
  | outside
  | racing
  | endless_parting
  | clipped_loop
  | loop_outside

test "juice that the rules rule out is refused" {
  logbook = after_a_cut(logbook_on(2))
  var saved = cabin_of(logbook).snapshot()
  match each(Damage.all) {
    :extra_drop => saved.blobs[0].drops += 1
    :missing_drop => saved.blobs[0].drops -= 1
    :no_juice => saved.blobs.clear()
    :free_snip => saved.snips_left += 1
    :too_many_snips => saved.snips_left = 10
    :outside => saved.blobs[0].center.x = -50.0
    :racing => saved.blobs[0].velocity.y = 1e300
    :endless_parting => saved.blobs[0].partings[0].seconds_ago = -1000.0
    :clipped_loop => saved.thread = Loop(:clipped, saved.thread.center)
    :loop_outside => saved.thread = Loop(:loose, point(500.0, 5000.0))
  }

  expect Logbook { ..logbook, afloat: saved }.resume() is none
}

test "a wobble or a loop that has been tampered with is refused" {
  text = json.encode(after_a_cut(logbook_on(2)))
  (from, to) = each(
    (`"depth":0.`, `"depth":9.`),
    (`"mode":"two"`, `"mode":"six"`),
    (`"facing":`, `"facing":1e308,"was":`),
    (`"seconds_until_open":0.5`, `"seconds_until_open":500`),
    (`"resting_angle":`, `"resting_angle":0,"was":`),
  )
  expect text.contains(from)
  expect read_save(text.replace(from, to)).resume() is none
}

type Morning = Int where 1 <= it <= 16
type Offset = Int where -60 <= it <= 60
type Frames = Int where 1 <= it <= 40

test "whatever is played can be saved, and comes back just as it was" (
  seed: Int,
  morning: Morning,
  moves: List<(Offset, Frames)>,
) {
  set_time_limit(120s)
  logbook = logbook_on(morning, seed: seed)
  var cabin = cabin_of(logbook)
  for i, (offset, frames) in moves[..min(moves.size, 12)] {
    for _ in 0..frames {
      cabin.lead_loop_to(cabin.blobs[i % cabin.blobs.size].center + point(F64(offset), 0.0))
      if not cabin.advance(0.05).is_empty() {
        expect cabin_of(read_back(logbook.with_juice(cabin))) == cabin
      }
    }

    cabin.snip()
    expect cabin_of(read_back(logbook.with_juice(cabin))) == cabin
    if cabin.blobs.size > 1 {
      expect read_back(logbook.with_serving(cabin)).replay()?.ledger.mornings == morning
    }
  }
}
