// ## Single steps

test "a step may take the battery down to its reserve, and no further" {
  var state = timeline_with([(60, :sample), (61, :sample)])
  expect state.add_step("ann", 84, :sample) fails :battery(84, 2)
  _ = state.add_step("ann", 85, :sample)
  expect state.levels().last() == (300, 925)
}

test "a step may fill the memory, and no further" {
  var state = timeline_with([(60, :photo(100))])
  expect state.add_step("ann", 63, :photo(1)) fails :memory(63, 5)
  _ = state.add_step("ann", 64, :photo(1))
  expect state.levels().last() == (806, 0)
}

test "a step that's safe itself is refused if it would starve a later one" {
  var state = timeline_with([(60, :sample), (61, :sample), (85, :sample), (900, :photo(100))])
  expect state.add_step("ann", 59, :turn(7)) fails :battery(85, 1)
  expect state.add_step("ann", 897, :photo(1)) fails :memory(900, 5)
  expect state.add_step("ann", 58, :turn(7)) == 5
}

test "the timeline holds a limited number of steps" {
  var state = Timeline {}
  for id in 1..=max_steps {
    state.steps.insert(100 + id, Step { id, author: "ann", action: :turn(1) })
  }

  expect state.add_step("ann", 60, :turn(1)) fails :full
}

test "a step can't be moved from or to a minute that's out of reach, nor dropped there" {
  var state = timeline_with([(60, :sample), (61, :turn(1))])
  state.skip_to(40)
  expect state.move_step(1, 90) fails :too_late(60)
  expect state.drop_step(1) fails :too_late(60)
  expect state.move_step(2, 59) fails :too_late(60)

  state.move_step(2, 90)
  expect state.steps.all().keys() == [60, 90]
}

test "a move is checked as a new step is, and a refused one changes nothing" {
  var state = timeline_with([(60, :sample), (61, :sample), (85, :sample)])
  expect state.move_step(3, 61) fails :taken(61)
  expect state.move_step(3, 84) fails :battery(84, 2)

  // The battery is full before the first step, so a later start wastes sunlight.
  expect state.move_step(1, 62) fails :battery(85, 2)
  state.move_step(3, 85)
  expect state.steps.all().keys() == [60, 61, 85]
}

test "a dropped step's number isn't used again" {
  var state = timeline_with([(60, :sample)])
  state.drop_step(1)
  expect state.add_step("bo", 60, :turn(1)) == 2
  expect state.drop_step(1) fails :missing(1)
}

test "a plan in trouble can be eased and added to, but not made worse" {
  var state = timeline_with([(60, :sample)])
  state.skip_to(20)
  _ = state.file_report(0, reading(:idle, 400, 0))
  expect state.levels() == [(400, 0), (270, -100)]

  expect state.add_step("ann", 50, :turn(1)) fails :battery(60, 31)
  expect state.move_step(1, 59) fails :battery(59, 32)
  state.move_step(1, 75)
  expect state.levels().last() == (300, -25)

  // A turn stores nothing, so the overflow doesn't stop it.
  expect state.add_step("ann", 76, :turn(1)) == 2
  expect state.add_step("ann", 80, :photo(1)) fails :memory(80, 20)
}

// ## Sequences

// Each step's minute, number and sequence.
fn Timeline.layout(self) -> List<(Int, Int, Int?)> {
  @steps.all().to_list().map(((at, step)) => (at, step.id, step.sequence))
}

test "a sequence's steps get the next numbers, and the first is the sequence's" {
  var state = timeline_with_sequence()
  expect state.add_sequence("bo", 66, turns([0, 2])) == 5
  expect state.add_step("bo", 59, :turn(3)) == 7
  expect state.layout()
    == [(50, 1, none), (59, 7, none), (60, 2, 2), (61, 3, 2), (65, 4, 2), (66, 5, 5), (68, 6, 5)]
}

test "nothing is added or moved into a sequence's minutes" {
  var state = timeline_with_sequence()
  at: Minute = each(60..=65)
  expected: Refusal = if at is 62..=64 { :waiting(at, 2) } else { :taken(at) }
  expect refusal_of(() => { _ = state.add_step("bo", at, :turn(3)) }) == expected
  expect refusal_of(() => state.move_step(1, at)) == expected
  expect refusal_of(() => { _ = state.add_sequence("bo", at, turns([0, 1])) }) == expected
}

test "a sequence isn't placed over or around another step" {
  var state = timeline_with_sequence()
  expect state.add_sequence("bo", 49, turns([0, each(1, 2)])) fails :taken(50)
  expect state.add_sequence("bo", 59, turns([0, 7])) fails :taken(60)
  expect state.add_sequence("bo", 51, turns([0, 8])) == 5
}

test "the gap between two sequences is free" {
  var state = timeline_with_sequence()
  _ = state.add_sequence("bo", 67, turns([0, 1]))
  expect state.add_step("bo", 66, :turn(3)) == 7
}

test "a sequence may end at the last minute, and no later" {
  var state = Timeline {}
  expect state.add_sequence("ann", minutes.last_minute - 4, turns([0, 5])) fails :range
  expect state.add_sequence("ann", minutes.last_minute - 5, turns([0, 5])) == 1
}

test "each step of a sequence counts toward the limit, and refusals come in order" {
  var state = Timeline { next_id: max_steps }
  for id in 1..=max_steps - 2 {
    state.steps.insert(100 + id, Step { id, author: "ann", action: :turn(1) })
  }

  samples: Sequence = List.filled_by(3, offset => sequences.Cue { offset, action: :sample })
  expect state.add_sequence("ann", 20, turns([0, 1, minutes.last_minute])) fails :too_late(20)
  expect state.add_sequence("ann", 101, turns([0, 1, minutes.last_minute])) fails :range
  expect state.add_sequence("ann", 99, samples) fails :taken(101)
  expect state.add_sequence("ann", 60, samples) fails :full
  expect state.add_sequence("ann", 60, turns([0, 1])) == max_steps
}

test "a sequence whose last step makes trouble leaves nothing behind, and uses no numbers" {
  var state = Timeline {}
  samples: Sequence = List.filled_by(3, offset => sequences.Cue { offset, action: :sample })
  expect state.add_sequence("ann", 60, samples) fails :battery(62, 46)
  expect state.add_step("ann", 60, :sample) == 1
  expect state.layout() == [(60, 1, none)]
}

test "moving any step of a sequence moves all of it, even over its own minutes" {
  var state = timeline_with_sequence()
  (id, offset) = each((2, 0), (3, 1), (4, 5))
  first = each(21, 55, 59, 60, 61, 65, minutes.last_minute - 5)
  state.move_step(id, first + offset)
  expect state.layout().sorted_by(step => step.1)
    == [(50, 1, none), (first, 2, 2), (first + 1, 3, 2), (first + 5, 4, 2)]
}

test "a move is refused for where any part of the sequence would land" {
  var state = timeline_with_sequence()
  _ = state.add_sequence("bo", 100, turns([0, 30]))
  before = state.layout()
  expect state.move_step(4, each(0, 25)) fails :too_late(20)
  expect state.move_step(2, minutes.last_minute - 4) fails :range
  expect state.move_step(2, each(45, 47)) fails :taken(50)
  expect state.move_step(4, 115) fails :waiting(110, 5)
  expect state.layout() == before
}

test "dropping any step of a sequence drops all of it, and frees its minutes" {
  var state = timeline_with_sequence()
  _ = state.add_sequence("ann", 66, turns([0, 1]))
  state.drop_step(each(2, 3, 4))
  expect state.add_step("bo", 63, :turn(3)) == 7
  expect state.layout() == [(50, 1, none), (63, 7, none), (66, 5, 5), (67, 6, 5)]
}

test "a sequence can't be moved or dropped by its last step once its first has been sent" {
  var state = timeline_with_sequence()
  state.skip_to(40)
  expect state.move_step(4, 90) fails :too_late(65)
  expect state.drop_step(4) fails :too_late(65)
}

test "a sent sequence's waiting minutes are too late, and the minute after it isn't" {
  var state = timeline_with_sequence()
  state.skip_to(40)
  expect state.add_step("bo", 63, :turn(3)) fails :too_late(65)
  expect state.add_sequence("bo", 65, turns([0, 1])) fails :too_late(65)
  expect state.add_sequence("bo", 66, turns([0, 1])) == 5
  expect state.move_step(6, 66) fails :too_late(65)
  state.drop_step(6)
}
