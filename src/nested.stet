// The search for nested cuts. It only proposes: Layout and Plan decide what's allowed.
import ./draft { Demand, Draft }
import ./plan { Job, Plan, Run }
import ./week { Count }

type Sheets { draft: Draft, copies: Count }

// Takes a draft's plates off the demands as many times as they allow, and returns that number.
fn repeat(sheet: Draft, edit demands: [Demand]) -> Count {
  var copies: Int? = none
  for n, demand in demands {
    made = demand.wanted - sheet.demands[n].wanted
    if made > 0 {
      copies = min(copies else demand.wanted, demand.wanted / made)
    }
  }

  times = copies else panic("a plate that fits the old strips fits an empty sheet")
  for n, edit demand in demands {
    demand.wanted -= times * (demand.wanted - sheet.demands[n].wanted)
  }

  times
}

fn fill_sheets(job: Job, take demands: List<Demand>) -> List<Sheets> {
  var filled = List<Sheets>()
  while demands.any(demand => demand.wanted > 0) {
    var sheet = Draft.new(job, demands)
    sheet.finish()
    copies = repeat(sheet, edit demands)
    filled.push(Sheets { draft: sheet, copies })
  }

  filled
}

// Large plates are priced a little above their area, since small ones can fill the gaps later.
fn first_demands(job: Job) -> List<Demand> {
  largest = job.batch.exercises.map(exercise => exercise.size.area()).max() else return []
  job.batch.exercises.map(exercise => {
    area = F64(exercise.size.area())
    price = area * (area / F64(largest)).pow(0.05)
    Demand { size: exercise.size, wanted: exercise.plates, price }
  })
}

// Takes the old plan, and not just its job, as evidence that every plate can be cut.
pub fn lay_out(before: Plan) -> Plan {
  claim result.job == before.job

  job = before.job
  best = fill_sheets(job, first_demands(job))
  {
    Plan.checked(job, best.map(sheets => Run {
      layout: sheets.draft.layout(),
      copies: sheets.copies,
    }))
  } catch e {
    panic("the search broke a rule: {e}")
  }
}
