// Plans a whole week, one thickness at a time.
import ./batch { Batch, WronglyGathered }
import ./layout { Refusal }
import ./legacy { Unfit }
import ./nested
import ./plan { Job, Plan, WrongPlan }
import ./rack { Rack }
import ./rack_rules
import ./reuse
import ./shop { Rect, Shear, Thickness }
import ./stock { Stock }
import ./uniform
import ./week { Exercise }

// One thickness's plan, beside the old module's.
pub type Comparison { pub readonly before: Plan, pub readonly now: Plan }
  claim @now.job == @before.job
  claim @now.sheets_used() <= @before.sheets_used()

// The search isn't exhaustive, so the old strips are kept if they take fewer sheets.
fn compare(take before: Plan, take proposed: Plan) -> Comparison {
  proved require proposed.job == before.job
  claim result.before == before
  claim result.now == if proposed.sheets_used() > before.sheets_used() { before } else { proposed }

  now = if proposed.sheet_count() <= before.sheet_count() { proposed } else { before }
  Comparison { before, now }
}

pub type Problem = no_sheet(Thickness) | unfit(Exercise, sheet: Rect) | old_module_is_wrong

fn old_plan(job: Job) -> Plan {
  claim if succeeds { result.job == job }
  claim never fails :no_sheet(_)

  // The exercise that's blamed is the one that the old module refused.
  claim if fails :unfit(exercise, sheet) {
    sheet == job.sheet and any uniform.lay_out failed Unfit(unfit) {
      job.batch.exercises.get(unfit.order) == exercise
    }
  }

  uniform.lay_out(job) catch e {
    fail match e {
      Unfit(unfit) => Problem.unfit(
        job.batch.exercises.get(unfit.order) else fail Problem.old_module_is_wrong,
        job.sheet,
      )
      Refusal(_) | WrongPlan(_) => Problem.old_module_is_wrong
    }
  }
}

fn plan_batch(gathered: Batch, sheets: Stock, shear: Shear) -> Comparison {
  claim if succeeds {
    result.now.job.batch == gathered
      and result.now.job.shear == shear
      and stock.is_sheet_for(sheets, gathered.thickness, result.now.job.sheet)
  }

  claim if fails :no_sheet(missing) {
    missing == gathered.thickness and not stock.has_sheet_for(sheets, missing)
  }

  claim if fails :unfit(exercise, sheet) {
    gathered.exercises.has(exercise) and stock.is_sheet_for(sheets, gathered.thickness, sheet)
  }

  // What it's compared with is the old module's plan.
  claim if succeeds {
    last uniform.lay_out returned strips and result.before == strips
  }

  // The search's plan is only passed over if it takes more sheets.
  claim if succeeds {
    last nested.lay_out returned proposed
      and (result.now == proposed or proposed.sheets_used() > result.before.sheets_used())
  }

  thickness = gathered.thickness
  sheet = stock.sheet_for(sheets, thickness) else fail Problem.no_sheet(thickness)
  before = old_plan(Job { batch: gathered, sheet, shear })
  compare(before, nested.lay_out(before))
}

pub fn plan_week(exercises: [Exercise], sheets: Stock, shear: Shear) -> List<Comparison> {
  // The plans are for exactly these exercises and this shear.
  claim if succeeds {
    batch.is_gathered(exercises, result.map(plans => plans.now.job.batch))
  }

  claim if succeeds {
    every plans in result { plans.now.job.shear == shear }
  }

  // Each thickness is planned on the size of sheet that it was given.
  claim if succeeds {
    every plans in result {
      stock.is_sheet_for(sheets, plans.now.job.batch.thickness, plans.now.job.sheet)
    }
  }

  // Each is compared with the old module's plan.
  claim if succeeds {
    every plans in result {
      any uniform.lay_out returned strips { plans.before == strips }
    }
  }

  // What `plan_batch` chose, or `old_plan` refused, is passed on as it is.
  claim if succeeds {
    every plans in result {
      any plan_batch returned chosen { plans == chosen }
    }
  }

  claim if fails :unfit(exercise, sheet) { old_plan failed :unfit(exercise, sheet) }

  // A refusal is about something that the week asks for.
  claim if fails :no_sheet(thickness) {
    not stock.has_sheet_for(sheets, thickness)
      and any exercise in exercises { exercise.thickness == thickness }
  }

  claim if fails :unfit(exercise, sheet) {
    exercises.has(exercise) and stock.is_sheet_for(sheets, exercise.thickness, sheet)
  }

  batches = batch.gather(exercises) catch WronglyGathered(_) { fail Problem.old_module_is_wrong }
  var comparisons = List<Comparison>()
  for at, gathered in batches {
    invariant comparisons.map(plans => plans.now.job.batch) == batches[..at]

    comparisons.push(plan_batch(gathered, sheets, shear))
  }

  comparisons
}

// `plans` is `alone` with the rack's offcuts put to use, and it's compared with the same old
// strips.
pub spec fn is_replanned(plans: Comparison, alone: Comparison, rack: Rack) -> Bool {
  plans.before == alone.before
    and plans.now.sheets_used() <= alone.now.sheets_used()
    and rack_rules.is_within(plans.now, rack)
    and rack_rules.uses_rack_first(plans.now, rack)
    and if rack.pieces.is_empty() { plans.now == alone.now }
}

fn replan(take alone: Comparison, rack: Rack) -> Comparison {
  claim is_replanned(result, alone, rack)

  Comparison { before, now } = take alone
  Comparison { before, now: reuse.lay_out(now, rack) }
}

// The week is first planned without the rack, which therefore can't change what's refused.
pub fn use_rack(take planned: List<Comparison>, rack: Rack) -> List<Comparison> {
  claim result.size == planned.size
  claim every n, plans in result { is_replanned(plans, planned[n], rack) }

  var comparisons = List<Comparison>()
  for alone in take planned { comparisons.push(replan(alone, rack)) }

  comparisons
}
