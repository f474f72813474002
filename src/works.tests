import ./ground { Stack }

// Level ground that is nine cells high.
fn plain() -> Ground {
  Ground.new(List.filled(width, Stack { rock: 1, soil: List.filled(8, :sand) }))
}

fn works_with(fixtures: [(Kind, Column)]) -> Works {
  var works = Works.new()
  for (kind, column) in fixtures { works.add(Fixture { kind, column }) }
  works
}

fn Works.summary(self) -> List<(Kind, Column)> {
  @fixtures.map(fixture => (fixture.kind, fixture.column))
}

test "only the poles on a creeping slab lean" {
  var works = works_with([(:pole(0), 9), (:pole(0), 10), (:pole(0), 21)])
  works.creep(10, 20, 30)
  works.creep(10, 20, 40)
  expect works.summary() == [(:pole(0), 9), (:pole(70), 10), (:pole(0), 21)]
  expect works.fixtures[1].description() == "Marker pole, leaning 7° after 7 cm"
}

test "a slide wrecks each tent that it touches, carries a pole, and buries one below its toe" {
  var works = works_with([(:tent, 3), (:tent, 8), (:tent, 15), (:pole(0), 19), (:pole(0), 21)])
  works.slide(plain(), 10, [5; 11])
  expect works.summary() == [(:tent, 3), (:wreck, 8), (:wreck, 16), (:pole(0), 20)]
}

test "a tent takes up room, but a wreck is cleared away" {
  var works = works_with([(:tent, 10), (:wreck, 20)])
  expect not works.has_room(12, 16) and works.has_room(13, 22)
  works.add(Fixture { kind: :tent, column: 17 })
  expect works.summary() == [(:tent, 10), (:tent, 17)]
}

test "a slide shears off a drain that reaches into it, but not one that passes under it" {
  (reaching, deep) =
    (Kind.drain(Pipe { level: 5, inlet: 20 }), Kind.drain(Pipe { level: 4, inlet: 12 }))
  var works = works_with([(reaching, 30), (deep, 31)])
  works.slide(plain(), 10, [5; 11])
  expect works.summary() == [(deep, 31)]
}

test "a slide tears the roots of a tree that it carries" {
  var works = works_with([(:tree, 9), (:tree, 15), (:tree, 21)])
  for _ in 0..400 { works.pass_day() }
  expect [15, 17, 18, 27].map(column => works.root_depth(column)) == [10, 8, 7, 0]
  works.slide(plain(), 10, [5; 11])
  expect works.summary() == [(:tree, 9), (:tree, 16)]
  expect works.root_depth(9) == 10 and works.root_depth(16) == 5
}

test "a slide snaps the props in it" {
  prop = Kind.prop(Pile { tip: 1, top: 9 })
  var works = works_with([(prop, 9), (prop, 10), (prop, 20), (prop, 21)])
  works.slide(plain(), 10, [5; 11])
  expect works.summary() == [(prop, 9), (prop, 21)]
}
