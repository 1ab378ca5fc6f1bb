// Decides who shares a receipt.
import time { Date }
import ./tour { Company, Rider }

// A rider who is named shares a receipt whatever its date, since a hotel may be paid in advance.
pub fn sharers(company: Company, date: Date, riders: [Rider]) -> List<Int> {
  claim if company is :only(named) { result == named }
  claim if company is :everyone_except(absent) {
    every number, rider in riders {
      result.count(sharer => sharer == number)
        == if absent.has(number) or is_away(rider, date) { 0 } else { 1 }
    }
  }

  match company {
    :only(named) => named
    :everyone_except(absent) => {
      var present = List<Int>()
      for number, rider in riders {
        invariant every sharer in present { sharer < number }
        invariant every done in 0..number {
          present.count(sharer => sharer == done)
            == if absent.has(done) or is_away(riders[done], date) { 0 } else { 1 }
        }

        is_on_tour = (rider.joins else date) <= date <= (rider.leaves else date)
        if is_on_tour and not absent.has(number) { present.push(number) }
      }

      present
    }
  }
}

spec fn is_away(rider: Rider, date: Date) -> Bool {
  (rider.joins is some(first) and date < first) or (rider.leaves is some(last) and date > last)
}
