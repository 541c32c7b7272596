// What every step of a batch keeps true. None of this is built.

part of batch

spec type Home = lane(Int, Int) | solo(Int)

spec fn Batch.is_for<P: Plain>(self, problems: [Problem<P>]) -> Bool {
  @terms.size == problems.size and every i, problem in problems {
    identical(@terms[i], problem.terms()) and not problem.has_nan()
  }
}

// Each lane and each solo is working on its own problem's terms. And each problem that has been
// started is still being worked on, or else has its answer.
spec fn Batch.is_sound(self, integrals: [Integral]) -> Bool { @is_sound_but(integrals, -1) }

// The same, while the `moving` problem is on its way to a solo.
spec fn Batch.is_sound_but(self, integrals: [Integral], moving: Int) -> Bool {
  @homes.size == @started
    and @started <= @terms.size == integrals.size
    and are_sheets_on(@sheets, @terms, @started)
    and are_solos_on(@solos, @vacant_solos, @terms, @started)
    and every p, home in @homes {
      p == moving or lives_at(@sheets, @solos, home, p) or integrals[p].answers(@terms[p])
    }
}

spec fn lives_at(sheets: [Box<Sheet>], solos: [Solo], home: Home, problem: Int) -> Bool {
  match home {
    :lane(at, k) => 0 <= at < sheets.size
      and 0 <= k < lanes
      and not has_lane(sheets[at].vacant, k)
      and sheets[at].problem[k] == problem
    :solo(at) => 0 <= at < solos.size and not solos[at].is_answered and solos[at].problem == problem
  }
}

spec fn are_sheets_on(sheets: [Box<Sheet>], terms: [Terms], started: Int) -> Bool {
  every sheet in sheets {
    every k in 0..lanes {
      has_lane(sheet.vacant, k)
        or (sheet.holds(k) and is_tenant_on(sheet.tenant(k), terms, started))
    }
  }
}

spec fn is_tenant_on(tenant: Tenant, terms: [Terms], started: Int) -> Bool {
  if not 0 <= tenant.problem < started <= terms.size { return false }
  asked = terms[tenant.problem]
  tenant.low == asked.low
    and tenant.high == asked.high
    and identical(tenant.tolerance, asked.tolerance)
    and not asked.tolerance.absolute.is_nan()
    and tenant.budget == asked.budget
}

// Only a solo that has been answered is listed as vacant, and none is listed twice.
spec fn are_solos_on(solos: [Solo], vacant: [Size], terms: [Terms], started: Int) -> Bool {
  (every solo in solos { solo.is_answered or solo.is_on(terms, started) })
    and (every at in vacant { at < solos.size and solos[at].is_answered })
    and every j in 0..vacant.size {
      every i in 0..j { vacant[i] != vacant[j] }
    }
}

spec fn Solo.is_on(self, terms: [Terms], started: Int) -> Bool {
  if not @problem < started <= terms.size { return false }
  asked = terms[@problem]
  drafts_cover(@progress.pieces, asked.low, asked.high)
    and identical(@progress.tolerance, asked.tolerance)
    and not asked.tolerance.absolute.is_nan()
    and @progress.budget() == asked.budget
}

// No other lane of this sheet has been filled or vacated.
spec fn Batch.keeps_vacancies(self, earlier: Batch, at: Int, lane: Int) -> Bool {
  0 <= at < @sheets.size == earlier.sheets.size and every k in 0..lanes {
    k == lane or has_lane(@sheets[at].vacant, k) == has_lane(earlier.sheets[at].vacant, k)
  }
}
