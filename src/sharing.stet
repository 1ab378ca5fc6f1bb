// Decides who shares a receipt.
import ./tour { Company, Rider }

pub fn sharers(company: Company, riders: [Rider]) -> List<Int> {
  claim every rider in 0..riders.size { result.has(rider) == takes_part(rider, company) }

  match company {
    :only(named) => named
    :everyone_except(absent) => {
      var present = List<Int>()
      for rider in 0..riders.size {
        if not absent.has(rider) { present.push(rider) }
      }

      present
    }
  }
}

spec fn takes_part(rider: Int, company: Company) -> Bool {
  match company {
    :only(named) => named.has(rider)
    :everyone_except(absent) => not absent.has(rider)
  }
}
