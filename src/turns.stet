// A line in which students take turns. However much a student hands in, they have one place in it,
// and they can't rejoin until their turn is over.

pub type Place = waiting | served

pub type Line {
  pub readonly waiting: Deque<Text> = Deque(),
  pub readonly places: Map<Text, Place> = Map(),
}
  claim every student: Text {
    @waiting.count(name => name == student)
      == if @places.get(student) is some(:waiting) { 1 } else { 0 }
  }

pub fn Line.new() -> Line { Line {} }

pub fn Line.is_serving(self) -> Bool { @places.size > @waiting.size }

pub spec fn Line.is_served(self, student: Str) -> Bool { @places.get(student) is some(:served) }

pub spec fn Line.is_waiting(self, student: Str) -> Bool { @places.get(student) is some(:waiting) }

pub spec fn Line.is_ahead(self, one: Str, other: Str) -> Bool {
  opaque
  any later in 0..@waiting.size {
    @waiting[later] == other and any earlier in 0..later { @waiting[earlier] == one }
  }
}

// True if the student is still waiting, and nobody has got ahead of them since `before`.
pub spec fn Line.keeps_place(self, before: Line, student: Str) -> Bool {
  @is_waiting(student) and every other: Text {
    if @is_ahead(other, student) { before.is_ahead(other, student) }
  }
}

spec fn Line.only_moves(self, before: Line, student: Str) -> Bool {
  every other: Text {
    other == student or @places.get(other) == before.places.get(other)
  }
}

// Does nothing for a student who is already waiting or being served.
pub fn Line.join(edit self, student: Str) {
  // Nobody who was waiting loses their place, and a newcomer goes to the back.
  claim @waiting.size == old @waiting.size + if (old @places).has(student) { 0 } else { 1 }
  claim every position in 0..old @waiting.size { @waiting[position] == (old @waiting)[position] }
  claim if not (old @places).has(student) { @waiting.last() == student }
  claim @places.get(student) == ((old @places).get(student) else :waiting)
  claim @only_moves(old self, student)
  claim every other: Text {
    if (old self).is_waiting(other) { @keeps_place(old self, other) }
  }

  if @places.has(student) { return }
  @places[student] = :waiting
  @waiting.push_back(student)
}

pub fn Line.start_turn(edit self) -> Text? {
  // It's the turn of whoever has waited longest, and everyone else moves up.
  claim result == (old @waiting).first()
  claim if result is some(student) {
    @places.get(student) is some(:served)
      and @waiting.size == old @waiting.size - 1
      and every position in 0..@waiting.size { @waiting[position] == (old @waiting)[position + 1] }
  }

  claim if result is some(student) {
    (old @places).get(student) is some(:waiting) and @only_moves(old self, student)
  } else {
    identical(self, old self)
  }

  claim every other: Text {
    if result is some(student) and other != student and (old self).is_waiting(other) {
      (old self).is_ahead(student, other) and @keeps_place(old self, other)
    }
  }

  student = try @waiting.pop_front()
  @places[student] = :served
  student
}

pub fn Line.end_turn(edit self, student: Str) {
  require @places.get(student) is some(:served)
  claim @waiting == old @waiting and not @places.has(student)
  claim @only_moves(old self, student)
  claim every other: Text {
    if (old self).is_waiting(other) { @keeps_place(old self, other) }
  }

  _ = @places.swap_remove(student)
}

test "joining again gets a student no further, and after a turn they go to the back" {
  var line = Line.new()
  for student in ["ann", "ann", "bo", "ann"] { line.join(student) }
  expect line.start_turn() == "ann"
  line.join("ann")
  line.join("cy")
  line.end_turn("ann")
  line.join("ann")
  for student in ["bo", "cy", "ann"] { expect line.start_turn() == student }
  expect line.start_turn() is none
}
