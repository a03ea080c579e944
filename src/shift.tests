import ./alert { Chart }
import ./number { Number }
import ./zones { Subgroup }

// A mean is given in half sigmas from the center line, so that it's often on a boundary.
type HalfSigmas = Int where -7 <= it <= 7
type Message = mean(line: Bool, HalfSigmas) | junk

fn whole(n: Int) -> Number { Number.parse("{n}") else panic("an Int is a number") }

fn outcome_of(message: Message) -> Outcome {
  :mean(line, halves) =
    message else return :unreadable(Unreadable { subject: none, reason: "junk" })
  subgroup = Subgroup {
    total: whole(3 * (50 + halves)),
    count: 3,
    center_line: whole(50),
    sigma: whole(2),
  }

  :point(Alert { chart: Chart { sender: "{line}", name: none }, label: none, subgroup })
}

// Each signal is its rule's number, its side and its messages.
type Summary = (Int, Side, List<Int>)

fn signals_of(messages: [Message]) -> List<Summary> {
  var shift = Shift.new()
  for message in messages { shift.add(outcome_of(message)) }
  shift.signals().map(signal => {
    (signal.rule.number, signal.side, signal.points.map(point => Int(point.message)))
  })
}

// What an engineer does by hand: plot each mean, look back over each rule's window, and cross off
// the points of a signal.
fn model(messages: [Message]) -> List<Summary> {
  var signals = List<Summary>(), charts = Map<Bool, List<(Int, Int)>>(), used = Set<(Int, Int)>()
  for at, message in messages {
    :mean(line, halves) = message else continue
    edit plotted = charts.get_or_insert(line, [])
    plotted.push((at + 1, halves))
    for (rule, needed, window, sigmas) in [(1, 1, 1, 3), (2, 2, 3, 2), (3, 4, 5, 1), (4, 8, 8, 0)] {
      for (side, sign) in [(Side.above, 1), (Side.below, -1)] {
        fresh = plotted.last_items(window)
          .filter(((number, mean)) => sign * mean > 2 * sigmas and not used.has((rule, number)))
          .map(((number, _)) => number)
        if fresh.size < needed { continue }
        for number in fresh { _ = used.add((rule, number)) }
        signals.push((rule, side, fresh))
      }
    }
  }

  signals
}

// Repeating a stretch makes the long runs that rules 3 and 4 need.
type Repeats = Int where 1 <= it <= 9

test "the signals match a plain model's" (stretches: List<(Message, Message?, Repeats)>) {
  var messages = List<Message>()
  for (first, second, repeats) in stretches {
    for _ in 0..repeats {
      messages.push(first)
      if second is some(message) { messages.push(message) }
    }
  }

  expect signals_of(messages) == model(messages)
}

test "a wild point fires each rule at most once" {
  expect signals_of([:mean(true, 5), :mean(true, 7), :mean(true, 5), :mean(true, 0)])
    == [(1, :above, [2]), (2, :above, [1, 2])]
}

test "other charts and unreadable messages neither join a run nor break it" {
  expect signals_of([:mean(true, -5), :mean(false, -5), :junk, :junk, :mean(true, -5)])
    == [(2, :below, [1, 5])]
}
