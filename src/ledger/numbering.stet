// The number of an invoice, a rebate or an agreement belongs to one region and one calendar year.
import error
import sql { Row }
import server/db { Tx }
import /src/refusal

// Where and when a row uses its number. None is the whole company, which is a region of its own
// here.
pub data Use { number: Text, region: Text?, year: Int }
pub Use is Row

pub table Difference | code: error.Sentence | sentence: Literal {
  region             | "other_region"       | `{name} would be in more than one region`
  year               | "other_year"         | `{name} would be in more than one calendar year`
}

pub data Clash { number: Text, difference: Difference }

pub fn find_clash(uses: [Use]) -> Clash? {
  claim (result is none) == (agree(uses, :region) and agree(uses, :year))
  claim if result is some(clash) {
    (clash.difference is :year) == agree(uses, :region)
      and is_split(uses, clash.number, clash.difference)
  }

  if find_split(uses, :region) is some(number) { return Clash { number, difference: :region } }
  Clash { number: try find_split(uses, :year), difference: :year }
}

// Returns a number that has two uses which differ in this way.
fn find_split(uses: [Use], difference: Difference) -> Text? {
  claim if result is some(number) {
    is_split(uses, number, difference)
  } else {
    agree(uses, difference)
  }

  var first_at = Map<Text, Int>()
  for at, use in uses {
    invariant every number, first in first_at { 0 <= first < at and uses[first].number == number }
    invariant every done in uses[..at] { first_at.has(done.number) }

    // Earlier uses of a number all agree, so it's enough to compare with the first.
    invariant agree(uses[..at], difference)

    first = uses[first_at.get_or_insert(use.number, at)]
    match difference {
      :region => if use.region != first.region { return use.number }
      :year => if use.year != first.year { return use.number }
    }
  }

  none
}

// The reply to a file that's known to clash. `document` is a word such as "invoice", `uses` are the
// file's, and `stored` has those of all such documents.
pub fn conflict(edit tx: Tx, document: Str, uses: [Use], stored: sql.Rows<Use>) -> error.Error {
  numbers = uses.map(use => use.number)
  earlier = tx.all<Use>("select * from {stored} as stored where number = any({numbers})")
  Clash { number, difference } =
    find_clash(earlier + uses) else panic("only a clash keeps a row out")
  refusal.naming(error.conflict(code: difference.code), difference.sentence, "{document} {number}")
}

// ## What the claims mean

pub spec fn agree(uses: [Use], difference: Difference) -> Bool {
  every one in uses {
    every other in uses { not clashes(one, other, difference) }
  }
}

pub spec fn is_split(uses: [Use], number: Text, difference: Difference) -> Bool {
  uses.any(one => one.number == number and uses.any(other => clashes(one, other, difference)))
}

spec fn clashes(one: Use, other: Use, difference: Difference) -> Bool {
  one.number == other.number and match difference {
    :region => one.region != other.region
    :year => one.year != other.year
  }
}
