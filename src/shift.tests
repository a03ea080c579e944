import ./alert { Chart }
import ./model { Message }
import ./number { Number }
import ./zones { Subgroup }

fn whole(n: Int) -> Number { Number.parse("{n}") else panic("an Int is a number") }

pub fn outcome_of(message: Message) -> Outcome {
  :mean(source, halves) =
    message else return :unreadable(Unreadable { subject: none, reason: "junk" })
  subgroup = Subgroup {
    total: whole(3 * (50 + halves)),
    count: 3,
    center_line: whole(50),
    sigma: whole(2),
  }

  chart = Chart { sender: source.sender, name: source.chart_name }
  :point(Alert { chart, label: none, subgroup })
}

fn point_at(shift: Size, message: Size, id: Str) -> Point {
  :point(alert) = outcome_of(:mean(:a_bore, 0)) else panic("a mean is a point")
  Point { place: Place { shift, message }, alert: Alert { ..alert, message_id: copy id.bytes } }
}

test "a shift can't follow points that are out of order, too late or copies" {
  first = point_at(1, 2, "a")
  expect Shift.after([first, point_at(2, 1, "b")], 3) is not none
  expect Shift.after([first, point_at(2, 1, "b")], 2) is none
  expect Shift.after([first, point_at(1, each(1, 2), "b")], 3) is none
  expect Shift.after([first, point_at(2, 1, "a")], 3) is none
}
