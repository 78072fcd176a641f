// Plans a whole week, one thickness at a time.
import ./batch { WronglyGathered }
import ./layout { Refusal }
import ./legacy { Unfit }
import ./plan { Job, Plan, WrongPlan }
import ./shop { Rect, Shear }
import ./stock { Stock }
import ./uniform
import ./week { Exercise, Thickness }

pub type Problem = no_sheet(Thickness) | unfit(Exercise, sheet: Rect) | old_module_is_wrong

fn old_plan(job: Job) -> Plan {
  uniform.lay_out(job) catch e {
    fail match e {
      Unfit(unfit) => Problem.unfit(
        job.batch.exercises.get(unfit.order) else fail Problem.old_module_is_wrong,
        job.sheet,
      )
      Refusal(_) | WrongPlan(_) => Problem.old_module_is_wrong
    }
  }
}

pub fn plan_week(exercises: [Exercise], sheets: Stock, shear: Shear) -> List<Plan> {
  batches = batch.gather(exercises) catch WronglyGathered(_) { fail Problem.old_module_is_wrong }
  var plans = List<Plan>()
  for gathered in batches {
    sheet =
      stock.sheet_for(sheets, gathered.thickness) else fail Problem.no_sheet(gathered.thickness)
    plans.push(old_plan(Job { batch: gathered, sheet, shear }))
  }

  plans
}
