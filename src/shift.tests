import ./alert { Chart }
import ./model { Message, Stretch, Summary }
import ./number { Number }
import ./zones { Subgroup }

fn whole(n: Int) -> Number { Number.parse("{n}") else panic("an Int is a number") }

fn outcome_of(message: Message) -> Outcome {
  :mean(source, halves) =
    message else return :unreadable(Unreadable { subject: none, reason: "junk" })
  subgroup = Subgroup {
    total: whole(3 * (50 + halves)),
    count: 3,
    center_line: whole(50),
    sigma: whole(2),
  }

  chart = Chart { sender: source.sender, name: source.chart_name }
  :point(Alert { chart, label: none, subgroup })
}

fn signals_of(messages: [Message]) -> List<Summary> {
  var shift = Shift.new()
  for message in messages { shift.add(outcome_of(message)) }
  shift.signals().map(signal => {
    (signal.rule.number, "{signal.side.name}", signal.points.map(point => Int(point.message)))
  })
}

test "the signals match a plain model's" (stretches: List<Stretch>) {
  messages = model.messages_of(stretches)
  expect signals_of(messages) == model.signals(messages)
}

test "a wild point fires each rule at most once" {
  expect signals_of([:mean(:a_bore, 5), :mean(:a_bore, 7), :mean(:a_bore, 5), :mean(:a_bore, 0)])
    == [(1, "above", [2]), (2, "above", [1, 2])]
}

test "other charts and unreadable messages neither join a run nor break it" {
  other = each(model.Source.a_unnamed, :a_depth, :b_bore)
  expect signals_of([:mean(:a_bore, -5), :mean(other, -5), :junk, :junk, :mean(:a_bore, -5)])
    == [(2, "below", [1, 5])]
}
