// The old module's plan of uniform strips, which is held to the same rules as any other.
import ./layout { Layout, Refusal, whole_steel }
import ./legacy { Legacy, Order, Unfit }
import ./plan { Job, Plan, Run }

pub fn lay_out(job: Job) -> Plan {
  claim if succeeds { result.job == job }

  // The old module is asked about this very job, and its sheets are counted as it counted them.
  claim before Legacy.lay_strips(asked, on_sheet, on_shear) {
    on_sheet == job.sheet
      and on_shear == job.shear
      and asked.size == job.batch.exercises.size
      and every n, exercise in job.batch.exercises {
        asked[n].size == exercise.size and asked[n].plates == exercise.plates
      }
  }

  claim if succeeds {
    last Legacy.lay_strips returned laid
      and result.sheets_used() == laid.sum(alike => Int(alike.copies))
  }

  claim if succeeds {
    every run in result.runs { run.source == :sheet }
  }

  // Only the old module can refuse an exercise.
  claim if fails Unfit(unfit) {
    any Legacy.lay_strips failed refused { refused == unfit }
  }

  orders =
    job.batch.exercises.map(exercise => Order { size: exercise.size, plates: exercise.plates })
  var runs = List<Run>()
  sheets = Legacy.lay_strips(orders, job.sheet, job.shear)
  for at, sheet in sheets {
    invariant runs.sum(run => Int(run.copies)) == sheets[..at].sum(alike => Int(alike.copies))

    var layout = Layout.new(job.shear, job.sheet), room: Size? = whole_steel
    for strip in sheet.strips {
      (_, rest) = strip.cut_from(edit layout, room else fail Refusal.no_such_piece, :length)
      room = rest
    }

    runs.push(Run { layout, copies: sheet.copies })
  }

  Plan.checked(job, runs)
}
