// A shift's messages, numbered from 1 in the order of its file, and the points of the shifts before
// it.
import ./alert { Alert, Identity, Outcome, Unreadable }
import ./copy_wording

pub data Place { shift: Size, message: Size }
pub Place is Ordered

pub data Point { place: Place, alert: Alert }
pub data Skipped { message: Size, email: Unreadable }

// The first `carried` of the points are those of earlier shifts. `originals` has the place of each
// point that could be copied.
pub type Shift {
  pub readonly number: Size,
  pub readonly points: List<Point> = [],
  pub readonly carried: Size = 0,
  pub readonly skipped: List<Skipped> = [],
  originals: Map<Identity, Place> = Map(),
}
  claim @carried <= @points.size
  claim every at, point in @points {
    if at < @carried { point.place.shift < @number } else { point.place.shift == @number }
  }
  // Every message is a point or is skipped as unreadable, and only once.
  claim every message: Int {
    @points.count(point => point.place.shift == @number and point.place.message == message)
        + @skipped.count(skip => skip.message == message)
      == if 1 <= message <= @points.size - @carried + @skipped.size { 1 } else { 0 }
  }
  // The points are in the order of their shifts, and then of their messages.
  claim every point in @points {
    point.place.shift < @number or point.place.message <= @points.size - @carried + @skipped.size
  }
  claim is_in_arrival_order(@points)
  claim has_no_copies(@points)
  claim are_originals(@originals, @points)

pub fn Shift.new() -> Shift { Shift { number: 1 } }

// Starts a shift that carries on from these points. Returns none if earlier shifts can't have left
// them.
pub fn Shift.after(take earlier: List<Point>, number: Size) -> Shift? {
  claim if result is some(shift) {
    shift.number == number and shift.points == old earlier and shift.message_count() == 0
  }

  var originals = Map<Identity, Place>()
  for at, point in earlier {
    invariant is_in_arrival_order(earlier[..at]) and has_no_copies(earlier[..at])
    invariant are_originals(originals, earlier[..at])

    if point.place.shift >= number { return none }
    if at > 0 and earlier[at - 1].place >= point.place { return none }
    if point.alert.identity() is some(identity) {
      if originals.has(identity) { return none }
      originals[identity] = point.place
    }
  }

  Shift { number, carried: earlier.size, points: earlier, originals }
}

pub fn Shift.own_points(self) -> [Point] { @points[@carried..] }

pub fn Shift.message_count(self) -> Size { @points.size - @carried + @skipped.size }

// Records what came of the file's next message.
pub fn Shift.add(edit self, take outcome: Outcome) {
  claim @has_start_of(old self)

  // An alert is a point unless it's a copy of one. A copy leaves the points as they were.
  claim match old outcome {
    :point(alert) => if (old @points).any(point => is_copy(alert, point.alert)) {
      any point in @points {
        is_copy(alert, point.alert)
          and @adds_skipped(old self, copy_notice(alert, point.place, @number))
      }
    } else {
      @adds_point(old self, alert)
    }
    :unreadable(email) => @adds_skipped(old self, email)
  }

  message = @message_count() + 1
  place = Place { shift: @number, message }
  match take outcome {
    :point(alert) => {
      if alert.identity() is some(identity) {
        if @originals.get(identity) is some(original) {
          @skipped.push(Skipped { message, email: copy_notice(alert, original, @number) })
          return
        }

        @originals[identity] = place
      }

      @points.push(Point { place, alert })
    }
    :unreadable(email) => @skipped.push(Skipped { message, email })
  }
}

fn copy_notice(alert: Alert, original: Place, current_shift: Size) -> Unreadable {
  reason = copy_wording.reason(original.shift, original.message, current_shift)
  Unreadable { subject: alert.subject, reason }
}

// The two have the same number, and carry on from the same points.
pub spec fn Shift.has_start_of(self, other: Shift) -> Bool {
  @number == other.number and @points[..@carried] == other.points[..other.carried]
}

// The points are in the order of their shifts, and then of the messages in each shift's file.
pub spec fn is_in_arrival_order(points: [Point]) -> Bool {
  every later in 0..points.size {
    every earlier in 0..later { points[earlier].place < points[later].place }
  }
}

spec fn is_copy(alert: Alert, earlier: Alert) -> Bool {
  alert.identity() is not none and alert.identity() == earlier.identity()
}

spec fn has_no_copies(points: [Point]) -> Bool {
  every later in 0..points.size {
    every earlier in 0..later { not is_copy(points[later].alert, points[earlier].alert) }
  }
}

// `originals` has every point that has an identity, and nothing else.
spec fn are_originals(originals: Map<Identity, Place>, points: [Point]) -> Bool {
  (every point in points {
    if point.alert.identity() is some(identity) { originals.get(identity) == point.place }
  })
    and every identity, place in originals {
      any point in points { point.place == place and point.alert.identity() == identity }
    }
}

spec fn Shift.adds_point(self, before: Shift, alert: Alert) -> Bool {
  @points.size == before.points.size + 1
    and @points.last()?.alert == alert
    and @points[..@points.size - 1] == before.points
    and @skipped == before.skipped
}

spec fn Shift.adds_skipped(self, before: Shift, email: Unreadable) -> Bool {
  @skipped.size == before.skipped.size + 1
    and @skipped.last()?.email == email
    and @skipped[..@skipped.size - 1] == before.skipped
    and @points == before.points
}
