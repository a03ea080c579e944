import ./model { Message, Stretch, Summary }
import ./shift { outcome_of }

fn signals_in_one_file(messages: [Message]) -> List<Summary> {
  var shift = Shift.new()
  for message in messages { shift.add(outcome_of(message)) }
  signals_of(shift).map(signal => summary_of(signal, [0]))
}

// Numbers the messages as if the shifts were one file. `starts` has how many came before each.
fn summary_of(signal: Signal, starts: [Int]) -> Summary {
  numbers = signal.points.map(point => starts[point.place.shift - 1] + point.place.message)
  (signal.rule.number, "{signal.side.name}", numbers)
}

// Returns each shift's signals.
fn signals_by_shift(messages: [Message], ends: [Int]) -> List<List<Summary>> {
  var earlier = List<Point>(), starts: List<Int> = [0], found = List<List<Summary>>()
  for at, end in ends {
    var shift = Shift.after(earlier, at + 1) else panic("shifts left these points")
    for message in messages[starts[at]..end] { shift.add(outcome_of(message)) }
    found.push(signals_of(shift).map(signal => summary_of(signal, starts)))
    earlier = shift.points
    starts.push(end)
  }

  found
}

test "the signals match a plain model's" (stretches: List<Stretch>) {
  messages = model.messages_of(stretches)
  expect signals_in_one_file(messages) == model.signals(messages)
}

test "a wild point fires each rule at most once" {
  expect signals_in_one_file([
    :mean(:a_bore, 5),
    :mean(:a_bore, 7),
    :mean(:a_bore, 5),
    :mean(:a_bore, 0),
  ]) == [(1, "above", [2]), (2, "above", [1, 2])]
}

test "other charts and unreadable messages neither join a run nor break it" {
  other = each(model.Source.a_unnamed, :a_depth, :b_bore)
  expect signals_in_one_file([
    :mean(:a_bore, -5),
    :mean(other, -5),
    :junk,
    :junk,
    :mean(:a_bore, -5),
  ]) == [(2, "below", [1, 5])]
}

test "each shift has the signals of the joined file that end in it" (
  stretches: List<Stretch>,
  cuts: model.Cuts,
) {
  messages = model.messages_of(stretches)
  ends = model.shift_ends(messages.size, cuts)
  for at, found in signals_by_shift(messages, ends) {
    expect found == model.signals_in_shift(messages, ends, at + 1)
  }
}

test "twenty in a row give two signals, wherever the shifts divide them" {
  first = each(0..=20)
  second = each(first..=20)
  found = signals_by_shift(List.filled(20, Message.mean(:a_bore, 1)), [first, second, 20])
  expect found.join([])
    == [(4, "above", [1, 2, 3, 4, 5, 6, 7, 8]), (4, "above", [9, 10, 11, 12, 13, 14, 15, 16])]
}
