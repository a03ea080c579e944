import ./alert { Chart }
import ./model { Message, Stretch, Summary }
import ./number { Number }
import ./zones { Subgroup }

fn whole(n: Int) -> Number { Number.parse("{n}") else panic("an Int is a number") }

fn outcome_of(message: Message) -> Outcome {
  :mean(source, halves) =
    message else return :unreadable(Unreadable { subject: none, reason: "junk" })
  subgroup = Subgroup {
    total: whole(3 * (50 + halves)),
    count: 3,
    center_line: whole(50),
    sigma: whole(2),
  }

  chart = Chart { sender: source.sender, name: source.chart_name }
  :point(Alert { chart, label: none, subgroup })
}

fn signals_of(messages: [Message]) -> List<Summary> {
  var shift = Shift.new()
  for message in messages { shift.add(outcome_of(message)) }
  shift.signals().map(signal => summary_of(signal, [0]))
}

// Numbers the messages as if the shifts were one file. `starts` has how many came before each.
fn summary_of(signal: Signal, starts: [Int]) -> Summary {
  numbers = signal.points.map(point => starts[point.place.shift - 1] + point.place.message)
  (signal.rule.number, "{signal.side.name}", numbers)
}

// Returns each shift's signals.
fn signals_by_shift(messages: [Message], ends: [Int]) -> List<List<Summary>> {
  var earlier = List<Point>(), starts: List<Int> = [0], found = List<List<Summary>>()
  for at, end in ends {
    var shift = Shift.after(earlier, at + 1) else panic("shifts left these points")
    for message in messages[starts[at]..end] { shift.add(outcome_of(message)) }
    found.push(shift.signals().map(signal => summary_of(signal, starts)))
    earlier = shift.points
    starts.push(end)
  }

  found
}

test "the signals match a plain model's" (stretches: List<Stretch>) {
  messages = model.messages_of(stretches)
  expect signals_of(messages) == model.signals(messages)
}

test "a wild point fires each rule at most once" {
  expect signals_of([:mean(:a_bore, 5), :mean(:a_bore, 7), :mean(:a_bore, 5), :mean(:a_bore, 0)])
    == [(1, "above", [2]), (2, "above", [1, 2])]
}

test "other charts and unreadable messages neither join a run nor break it" {
  other = each(model.Source.a_unnamed, :a_depth, :b_bore)
  expect signals_of([:mean(:a_bore, -5), :mean(other, -5), :junk, :junk, :mean(:a_bore, -5)])
    == [(2, "below", [1, 5])]
}

test "each shift has the signals of the joined file that end in it" (
  stretches: List<Stretch>,
  cuts: model.Cuts,
) {
  messages = model.messages_of(stretches)
  ends = model.shift_ends(messages.size, cuts)
  for at, found in signals_by_shift(messages, ends) {
    expect found == model.signals_in_shift(messages, ends, at + 1)
  }
}

test "twenty in a row give two signals, wherever the shifts divide them" {
  first = each(0..=20)
  second = each(first..=20)
  found = signals_by_shift(List.filled(20, Message.mean(:a_bore, 1)), [first, second, 20])
  expect found.join([])
    == [(4, "above", [1, 2, 3, 4, 5, 6, 7, 8]), (4, "above", [9, 10, 11, 12, 13, 14, 15, 16])]
}

fn point_at(shift: Size, message: Size, id: Str) -> Point {
  :point(alert) = outcome_of(:mean(:a_bore, 0)) else panic("a mean is a point")
  Point { place: Place { shift, message }, alert: Alert { ..alert, message_id: copy id.bytes } }
}

test "a shift can't follow points that are out of order, too late or copies" {
  first = point_at(1, 2, "a")
  expect Shift.after([first, point_at(2, 1, "b")], 3) is not none
  expect Shift.after([first, point_at(2, 1, "b")], 2) is none
  expect Shift.after([first, point_at(1, each(1, 2), "b")], 3) is none
  expect Shift.after([first, point_at(2, 1, "a")], 3) is none
}
