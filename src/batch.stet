// The week's exercises, gathered by thickness. The old module does that, and it's checked here.
import ./legacy { Legacy }
import ./shop { Thickness }
import ./week { Exercise }

pub data Batch { thickness: Thickness, exercises: List<Exercise> }

pub type WronglyGathered {}

// Each exercise is in just one batch, which is of its thickness, and the batches hold nothing else.
pub spec fn is_gathered(exercises: [Exercise], batches: [Batch]) -> Bool {
  (every i in 1..batches.size { batches[i - 1].thickness < batches[i].thickness })
    and (every exercise in exercises {
      any batch in batches { batch.thickness == exercise.thickness }
    })
    and every batch in batches {
      batch.exercises.size > 0
        and batch.exercises == exercises.filter(exercise => exercise.thickness == batch.thickness)
    }
}

pub fn gather(exercises: [Exercise]) -> List<Batch> {
  claim if succeeds { is_gathered(exercises, result) }

  var batches = List<Batch>()
  for group in Legacy.gather(exercises.map(exercise => exercise.thickness)) {
    var members = List<Exercise>()
    for member in group.members {
      members.push(exercises.get(member) else fail WronglyGathered {})
    }

    batches.push(Batch { thickness: group.thickness, exercises: members })
  }

  is_in_order = (every i in 1..batches.size { batches[i - 1].thickness < batches[i].thickness })
  has_every_thickness =
    exercises.all(exercise => batches.any(batch => batch.thickness == exercise.thickness))
  has_right_members = batches.all(batch => {
    not batch.exercises.is_empty()
      and batch.exercises == exercises.filter(exercise => exercise.thickness == batch.thickness)
  })

  if not (is_in_order and has_every_thickness and has_right_members) { fail WronglyGathered {} }

  batches
}
