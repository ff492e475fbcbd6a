// Runs a job's search by itself, with no call or server around it.
import ./job { Job }
import ./search { Search }

// The search's first order, and the better ones that each slice found.
pub data Finds { first: List<Int>, by_slice: List<List<List<Int>>> }

// Searches for this many slices at most, or else until the search gives up.
pub fn search_alone(job: Job, slices: Int? = none) -> Finds {
  var search = Search.new(job), finds = Finds { first: search.order(), by_slice: [] }
  while not search.is_exhausted(job) and finds.by_slice.size != slices {
    finds.by_slice.push(search.run_slice(job))
  }

  finds
}

pub fn Finds.orders(self) -> List<List<Int>> {
  var orders: List<List<Int>> = [@first]
  for found in @by_slice { orders.extend(found) }
  orders
}

pub fn Finds.best(self) -> List<Int> { @orders().last() else panic("there's always a first order") }
