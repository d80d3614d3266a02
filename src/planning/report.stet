// What a couple is told about their shortlist: its cheapest combinations, and what stands in the
// way of others.
import json { Json }
import ./availability { Misfit }
import ./offer { Package }
import ./quote { Quote }
import ./search { Count }
import ./wedding { Need, Wedding }

pub data Report { combinations: List<Quote>, left_out: List<LeftOut>, gaps: List<Gap> }
pub Report is Json

// A package that doesn't take the wedding's date or guest count.
pub data LeftOut { package_id: Int, reason: Misfit }

// A need that none of the other packages would do for. It's the couple's own, or else the package
// that creates it can't be used.
pub data Gap { need: Need, created_by: Int? = none }

pub fn Report.of(wedding: Wedding, shortlist: [Package], count: Count) -> Report {
  var left_out = List<LeftOut>(), usable = List<Package>()
  for package in shortlist {
    match package.terms.availability.misfit(wedding) {
      some(reason) => left_out.push(LeftOut { package_id: package.id, reason })
      none => usable.push(package)
    }
  }

  combinations = search.cheapest(wedding, usable, count).map(Quote.of)
  Report { combinations, left_out, gaps: gaps(wedding, usable) }
}

fn gaps(wedding: Wedding, usable: [Package]) -> List<Gap> {
  var found = List<Gap>()
  for need in wedding.needs {
    if not usable.any(package => package.includes(need)) { found.push_unique(Gap { need }) }
  }

  for created in usable.flat_map(package => quote.needs_created_by(package, usable)) {
    if created.covered_by.is_empty() {
      found.push(Gap { need: created.need, created_by: created.created_by })
    }
  }

  found
}
