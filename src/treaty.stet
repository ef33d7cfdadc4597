// A treaty says which tears are permitted.

pub const max_chain_size = 20  // The longest chain that can be drawn in 80 columns.

// How many dolls a chain starts with, or a tear takes.
pub type Length = Int where 1 <= it <= max_chain_size

// Where in a chain a clause lets dolls be taken.
pub type Place = end | middle | whole

pub data Clause { place: Place, size: Length }

pub type Treaty { pub readonly clauses: List<Clause> }

// The clauses are put in order without repeats, so that a treaty reads one way only.
pub fn Treaty.new(clauses: [Clause]) -> Treaty {
  claim every clause: Clause { result.clauses.has(clause) == clauses.has(clause) }

  var ordered = clauses.sorted_by(clause => (Int(clause.place), clause.size))
  ordered.dedup()
  Treaty { clauses: ordered }
}

// Whether a tear is at this place, if it leaves `left` and `right` dolls on its two sides.
table is_at(place: Place, left: Int, right: Int) -> Bool {
  :end    | 0 | _ => true
  :end    | _ | 0 => true
  :end    | _ | _ => false
  :middle | 0 | _ => false
  :middle | _ | 0 => false
  :middle | _ | _ => true
  :whole  | 0 | 0 => true
  :whole  | _ | _ => false
}

// Whether `size` dolls may be torn out from between `left` dolls and `right` dolls.
pub fn Treaty.permits(self, left: Int, size: Int, right: Int) -> Bool {
  // This is the drafter's instructions, said without `is_at`.
  claim if left >= 0 and right >= 0 {
    result == any clause in @clauses {
      clause.size == size and match clause.place {
        :end => min(left, right) == 0
        :middle => min(left, right) >= 1
        :whole => left + right == 0
      }
    }
  }

  @clauses.any(clause => clause.size == size and is_at(clause.place, left, right))
}

test "each place permits its own tears, of just its size" {
  place = each(Place.all)
  treaty = Treaty([Clause { place, size: 2 }])
  expect treaty.permits(0, 2, 3) == (place is :end)
  expect treaty.permits(3, 2, 0) == (place is :end)
  expect treaty.permits(1, 2, 1) == (place is :middle)
  expect treaty.permits(0, 2, 0) == (place is :end | :whole)
  expect not treaty.permits(each(0, 1), each(1, 3), each(0, 1))
}

test "a treaty's clauses are in order, without repeats" {
  middle = Clause { place: :middle, size: 1 }
  end = Clause { place: :end, size: 2 }
  expect Treaty([middle, end, middle]).clauses == [end, middle]
}
