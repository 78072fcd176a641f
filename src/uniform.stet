// The old module's plan of uniform strips, which is held to the same rules as any other.
import ./layout { Layout, Refusal }
import ./legacy { Legacy, Order }
import ./plan { Job, Plan, Run }

pub fn lay_out(job: Job) -> Plan {
  claim if succeeds { result.job == job }

  orders =
    job.batch.exercises.map(exercise => Order { size: exercise.size, plates: exercise.plates })
  var runs = List<Run>()
  for sheet in Legacy.lay_strips(orders, job.sheet, job.shear) {
    var layout = Layout.new(job.shear, job.sheet), room: Size? = 0
    for strip in sheet.strips {
      (_, rest) = strip.cut_from(edit layout, room else fail Refusal.no_such_piece, :length)
      room = rest
    }

    runs.push(Run { layout, copies: sheet.copies })
  }

  Plan.checked(job, runs)
}
