import random
import ./samples {
  random_conversation, random_remarks, random_transcript, transcript_of, with_random_rulings,
}

// Describes each overlap as "B>A, A yields", for B interrupting A, or as "A=B" for a joint start.
fn found(lines: [Str]) -> List<Text> {
  transcript = transcript_of(lines)
  find(transcript).map(overlap => {
    (holder, incoming) = (
      transcript.speaker_of(overlap.turn_of(:holder)),
      transcript.speaker_of(overlap.turn_of(:incoming)),
    )
    start = if overlap.starts_together { "{holder}={incoming}" } else { "{incoming}>{holder}" }
    outcome = match overlap.stopped_first {
      some(:holder) => holder
      some(:incoming) => incoming
      none => "nobody"
    }

    "{start}, {outcome} yields{if overlap.is_open_ended { "?" } else { "" }}"
  })
}

test "whoever stops at the end of an overlap, while the other goes on, gives way" {
  expect found(["A: I was [1going to-]2.", "B: [1no]2 listen"]) == ["B>A, A yields"]
  expect found(["A: I was [1go]2ing", "B: [1but surely]2"]) == ["B>A, B yields"]
  expect found(["A: I [1was]2 (5) yes", "B: [1no]2 listen"]) == ["B>A, A yields"]
  expect found(["A: I [1was]2 (5) yes", "B: [1no]2"]) == ["B>A, B yields"]
}

test "nobody gives way if both stop or both go on" {
  expect found(["A: I [1was]2", "B: [1no]2 (5)"]) == ["B>A, nobody yields"]
  expect found(["A: I [1was]2 going", "B: [1no]2 wait"]) == ["B>A, nobody yields"]
}

test "with no linked end, whoever says less before a pause gives way" {
  expect found(["A: I [1was", "B: [1no listen"]) == ["B>A, A yields?"]
  expect found(["A: I [1was (5) going to say", "B: [1no listen"]) == ["B>A, A yields?"]
  expect found(["A: I [1was]2", "B: [1but"]) == ["B>A, nobody yields?"]
}

test "the one who comes in interrupts, whichever is listed first" {
  expect found(["B: (5) [1no]2", "A: I [1was]2 going"]) == ["B>A, B yields"]
  expect found(["A: so (5) [1then]2", "B: I [1was]2 going"]) == ["A>B, A yields"]
  expect found(["A: I [1was]2 going", "B: well [1no]2"]) == ["B>A, B yields"]
}

test "starting together isn't an interruption" {
  expect found(["A: [1so]2", "B: [1I]2 think"]) == ["A=B, A yields"]
}

test "a link with no talk on one side, and a bracket with no link, aren't overlaps" {
  expect found(["A: done[1", "B: [1right"]).is_empty()
  expect found(["A: so [1(5)]2 yes", "B: [1mm]2"]).is_empty()
  expect found(["A: so [1then", "B: [2no"]).is_empty()
}

test "two overlaps between the same turns are counted apart" {
  expect found(["A: I [1was]2 going [3to]4", "B: [1mm]2 [3wait]4 now"])
    == ["B>A, B yields", "B>A, A yields"]
  expect found(["A: I [1was going [3to]4", "B: [1mm [3wait]4 now"])
    == ["B>A, B yields?", "B>A, A yields"]
}

test "a listener whose remarks are in one turn is silent between them" {
  expect found(["A: what [1then]2 [3mm]4", "B: [1well]2 I went to the [3shop]4 today"])
    == ["B>A, A yields", "A>B, A yields"]
}

test "a third speaker interrupts both, whose own overlap is counted once" {
  expect found(["A: I [1was [2go]3ing", "B: [1no [2wait]3", "C: [2hush]3"])
    == ["B>A, B yields", "C>A, C yields", "C>B, nobody yields"]
}

test "two speakers' overlap isn't counted again when a third comes in with a lead-in" {
  expect found(["A: I [1was [2go]3ing", "B: [1no [2wait]3", "C: oh [2hush]3"])
    == ["B>A, B yields", "C>A, C yields", "C>B, nobody yields"]
}

test "three who are in mid-flow each overlap both others, if they weren't doing so already" {
  expect found(["A: I [1was]2 so [3go]4ing", "B: [1no]2 but [3wait]4", "C: oh [3hush]4"])
    == ["B>A, nobody yields", "B>A, B yields", "C>A, C yields", "C>B, nobody yields"]
}

test "two speakers' last link may be in an earlier turn" {
  expect found(["A: I [1was", "B: [1no", "A: still [2go]3ing", "B: but [2wait]3", "C: oh [2hush]3"])
    == ["B>A, B yields", "C>A, C yields", "C>B, nobody yields"]
}

test "an estimate looks only at the turns that hold the [" {
  expect found(["A: I [1was", "A: going to say", "B: [1no listen"]) == ["B>A, A yields?"]
  expect found(["A: I [1", "A: was going", "B: [1no"]).is_empty()
  expect found(["A: I [1was [2going]3 on", "B: [1listen", "B: [2no]3"])
    == ["B>A, B yields?", "B>A, B yields"]
}

// All that's counted of each overlap that has a linked ], without its turn numbers.
fn with_linked_ends(transcript: Transcript) -> List<(Item, Size, Size, Bool, Side?, Kind)> {
  judge(transcript, WordList.starting())
    .filter(verdict => not verdict.overlap.is_open_ended)
    .map(verdict => {
      overlap = verdict.overlap
      (holder, incoming) =
        (transcript.turns[overlap.turn_of(:holder)], transcript.turns[overlap.turn_of(:incoming)])
      bracket = holder.items[overlap.holder.start.index]
      (
        bracket,
        holder.speaker,
        incoming.speaker,
        overlap.starts_together,
        overlap.stopped_first,
        verdict.kind,
      )
    })
}

fn is_between_words(items: [Item], index: Size) -> Bool {
  is_gap = not items[index].is_speech() and not items[index].is_accent()
  is_gap and [items[..index].reversed(), copy items[index..]].all(side => {
    side.first_where(item => item.is_speech() or item is not :letter(_)) is some(:letter(_))
  })
}

test "no split between two words changes how an overlap with a linked ] is counted" (seed: u32) {
  remarks = with_random_rulings(random_remarks(seed), seed)
  for whole in [random_transcript(seed), random_conversation(seed, 120), remarks] {
    counted = with_linked_ends(whole)
    var transcript = copy whole
    for at, turn in reverse whole.turns {
      for index in reverse 0..turn.items.size {
        if not is_between_words(transcript.turns[at].items, index) { continue }
        transcript.split(Place { turn: at, index }, turn.speaker)
        expect with_linked_ends(transcript) == counted
      }
    }
  }
}

test "nobody interrupts themselves, and no link is counted twice for a pair" (seed: u32) {
  transcript = random_transcript(seed)
  overlaps = find(transcript)
  for overlap in overlaps {
    expect transcript.speaker_of(overlap.turn_of(:holder))
      != transcript.speaker_of(overlap.turn_of(:incoming))
    pair = Set.of([overlap.turn_of(:holder), overlap.turn_of(:incoming)])
    links = transcript.turns[overlap.turn_of(:holder)].items.count(item => {
      item is :point(point)
        and point.edge is :begins
        and transcript.turns[overlap.turn_of(:incoming)].items.has(item)
    })

    expect overlaps.count(
      other => Set.of([other.turn_of(:holder), other.turn_of(:incoming)]) == pair
    ) <= links
  }
}

const word = Item.letter('x')

// Adds one speaker's side of an overlap, which the typist may divide anywhere. Returns the turn in
// which it ends.
fn talk_at_once(edit turns: List<Turn>, first: Size, step: Int, edit rng: random.Rng) -> Size {
  items = [Item.point(Point { moment: 2 * step, edge: :begins })]
    + List.filled(1 + rng.below(4), word)
    + [Item.point(Point { moment: 2 * step + 1, edge: :ends })]
  var at = first
  for index, item in items {
    if index > 0 and rng.below(8) == 0 {
      turns.push(Turn { speaker: turns[at].speaker })
      at = turns.size - 1
    }

    turns[at].items.push(item)
  }

  turns[at].items.push(:letter(' '))
  at
}

// Two people talk, and take turns to come in on each other. Returns the transcript, and who really
// interrupted and gave way each time. It's made from what happened, and knows no rule of counting.
fn acted_out(seed: u32) -> (Transcript, List<(Size, Size)>) {
  var rng = random.new(seed), truth = List<(Size, Size)>()
  var turns: List<Turn> = [Turn { speaker: 0, items: [word] }]
  var talker: Size = 0, talkers_turn: Size = 0, listeners_turn: Size? = none
  for step in 0..12 {
    listener = 1 - talker

    // A typist may put a listener's remarks in one turn, or give each its own.
    if listeners_turn is none or rng.below(2) == 0 {
      turns.push(Turn { speaker: listener })
      listeners_turn = turns.size - 1
    }

    var others_turn = listeners_turn else panic("it was just chosen")
    talkers_turn = talk_at_once(edit turns, talkers_turn, step, edit rng)
    others_turn = talk_at_once(edit turns, others_turn, step, edit rng)

    if rng.below(2) == 0 {
      talker = listener
      swap(edit talkers_turn, edit others_turn)
    }

    truth.push((listener, 1 - talker))
    listeners_turn = others_turn
    turns[talkers_turn].items.push(word)

    // The talker's own words may be divided into turns too.
    if rng.below(4) == 0 {
      turns.push(Turn { speaker: talker, items: [word] })
      talkers_turn = turns.size - 1
    }
  }

  transcript = Transcript.of(["A", "B"], turns.map(turn => Frozen.of(turn)))
  (transcript else panic("it was made in order"), truth)
}

test "the counts say what happened, however the typist divides it into turns" (seed: u32) {
  (transcript, truth) = acted_out(seed)
  overlaps = find(transcript).sorted_by(overlap => {
    transcript.turns[overlap.turn_of(:holder)].items[overlap.holder.start.index].moment() else 0
  })

  expect overlaps.size == truth.size
  for at, overlap in overlaps {
    (interrupter, yielder) = truth[at]
    expect transcript.turns[overlap.turn_of(:incoming)].speaker == interrupter
    expect overlap.stopped_first is some(side)
      and transcript.turns[overlap.turn_of(side)].speaker == yielder
    expect not overlap.starts_together and not overlap.is_open_ended
  }
}
