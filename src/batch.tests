import ./legacy { Group }
import ./shop { Rect }

fn exercise(name: Str, thickness: Thickness) -> Exercise {
  Exercise { name, plates: 1, size: Rect { length: 150, width: 50 }, thickness }
}

fn three_exercises() -> List<Exercise> {
  [exercise("Butt", 6), exercise("Lap", 1.5), exercise("Tee", 6)]
}

test "the C module gathers by thickness, thinnest first" {
  expect gather(three_exercises()) == [
    Batch { thickness: 1.5, exercises: [exercise("Lap", 1.5)] },
    Batch { thickness: 6, exercises: [exercise("Butt", 6), exercise("Tee", 6)] },
  ]
  expect gather([]).is_empty()
}

test "the C module's answer always passes the check" (exercises: List<Exercise>) {
  expect gather(exercises).sum(batch => batch.exercises.size) == exercises.size
}

test "an exercise that C loses, repeats, misplaces or makes up is noticed" {
  thin = Group { thickness: 1.5, members: [1] }
  thick = Group { thickness: 6, members: [0, 2] }
  wrong: List<List<Group>> = [
    [thick],
    [thin, thick, thick],
    [thin, Group { ..thick, members: [0] }],
    [thin, Group { ..thick, members: [0, 0] }],
    [thin, Group { ..thick, members: [0, 1, 2] }],
    [thin, Group { ..thick, members: [0, 3] }],
    [thin, thick, Group { thickness: 10, members: [] }],
  ]
  Legacy.gather.answer_next(wrong[each(0..wrong.size)])
  expect gather(three_exercises()) fails WronglyGathered {}
}
