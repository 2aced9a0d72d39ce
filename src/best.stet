// Finds an antenna's best free code without ranking the rest.
part of assign

// What ranking needs to know of an antenna, in a form that's quick to compare.
data User { row: Row, east: Meters, north: Meters, phases: BitSet }

spec fn is_user(plan: Plan, user: User) -> Bool {
  user.row < plan.antennas.size
    and user.east == plan.antennas[user.row].east
    and user.north == plan.antennas[user.row].north
    and (every phase in plan.antennas[user.row].phases { user.phases.has(phase) })
    and every bit: Int {
      if user.phases.has(bit) {
        any phase in plan.antennas[user.row].phases { phase == bit }
      }
    }
}

// `users` has just the antennas that have the code.
spec fn are_users(plan: Plan, code: Code, users: [User]) -> Bool {
  (every user in users { is_user(plan, user) and plan.antennas[user.row].code == code })
    and every row in 0..plan.antennas.size {
      if plan.antennas[row].code == code {
        any user in users { user.row == row }
      }
    }
}

spec fn lists_users(plan: Plan, users: [List<User>]) -> Bool {
  users.size == max_code + 1 and every code: Code { are_users(plan, code, users[code]) }
}

fn user_at(plan: Plan, row: Row) -> User {
  require row < plan.size()
  claim result.row == row and is_user(plan, result)

  antenna = plan.antennas[row].value
  phases = BitSet.of(antenna.phases.map(phase => Size(phase)))
  User { row, east: antenna.east, north: antenna.north, phases }
}

fn users_by_code(plan: Plan) -> List<List<User>> {
  claim lists_users(plan, result)

  var users = List.filled(max_code + 1, List<User>())
  for row, antenna in plan.antennas {
    if antenna.code is some(code) { users[code].push(user_at(plan, row)) }
  }

  users
}

// The code that `reuse.suggestions` puts first. Ranking them all for each of thousands of antennas
// can take minutes, so this drops a code as soon as it finds a reuse that's too near to win.
fn best_code(plan: Plan, users: [List<User>], row: Row, pool: Pool) -> Code? {
  proved require row < plan.size() and plan.antennas[row].code is none and lists_users(plan, users)
  claim if result is some(code) {
    pool.has(code) and is_free(plan, row, code)
  } else {
    every code in pool { not is_free(plan, row, code) }
  }

  claim result == reuse.suggestions(plan, row, pool).first()?.code by {
    if result is some(code) { the_best_is_suggested_first(plan, row, pool, code) }
  }

  taken = reuse.taken_codes(plan, row)
  here = user_at(plan, row)

  // Ties go to the lowest code, so a later one has to win by a whole meter.
  var best: Code? = none, to_beat: Size = 0
  for at, code in pool {
    invariant every done in pool[..at] {
      if is_free(plan, row, done) {
        best is some(found)
          and is_reused_within(plan, row, done, if done < found { to_beat - 1 } else { to_beat })
      }
    }

    invariant if best is some(found) {
      pool[..at].has(found)
        and is_free(plan, row, found)
        and not is_reused_within(plan, row, found, to_beat - 1)
    } else {
      to_beat == 0
    }

    proof users_are_the_reuses(plan, code, here, users[code])
    if has_reuse_within(here, users[code], to_beat) or taken.has(code) { continue }
    meters = reuse_distance(here, users[code]) else return code
    (best, to_beat) = (code, meters + 1)
  }

  best
}

// Whether the code is reused less than `meters` from the antenna.
spec fn is_reused_within(plan: Plan, row: Row, code: Code, meters: Int) -> Bool {
  any other in 0..plan.antennas.size {
    is_reuse(plan, row, other, code)
      and distance(plan.antennas[row].value, plan.antennas[other].value) < meters
  }
}

// No free code is reused farther away than this one, and no lower one as far.
spec fn is_best(plan: Plan, row: Row, pool: Pool, code: Code) -> Bool {
  every other in pool {
    if is_free(plan, row, other) {
      (every meters: Int {
        if is_reused_within(plan, row, code, meters) {
          is_reused_within(plan, row, other, if other < code { meters - 1 } else { meters })
        }
      })
        and if other < code {
          any meters: Int { is_reused_within(plan, row, other, meters) }
        }
    }
  }
}

fn has_reuse_within(here: User, users: [User], meters: Size) -> Bool {
  claim result == is_any_within(here, users, meters)

  users.any(
    user => squared_distance(here, user) < meters * meters and here.phases.has_any(user.phases)
  )
}

// How far away the nearest user is that ever operates together with `here`.
fn reuse_distance(here: User, users: [User]) -> Size? {
  claim every meters: Int {
    is_any_within(here, users, meters) == (result is some(nearest) and nearest < meters)
  }

  squares = users.filter_map(user => if here.phases.has_any(user.phases) {
    squared_distance(here, user)
  } else {
    none
  })

  (try squares.min()).isqrt()
}

spec fn is_any_within(here: User, users: [User], meters: Int) -> Bool {
  any user in users {
    here.phases.has_any(user.phases) and squared_distance(here, user).isqrt() < meters
  }
}

proof fn users_are_the_reuses(plan: Plan, code: Code, here: User, users: [User]) {
  require is_user(plan, here) and plan.antennas[here.row].code is none
  require are_users(plan, code, users)
  claim every meters: Int {
    is_any_within(here, users, meters) == is_reused_within(plan, here.row, code, meters)
  }

  prove every user in users {
    here.phases.has_any(user.phases) == is_reuse(plan, here.row, user.row, code)
  }

  prove every user in users {
    squared_distance(here, user).isqrt()
      == distance(plan.antennas[here.row].value, plan.antennas[user.row].value)
  }
}

proof fn the_best_is_suggested_first(plan: Plan, row: Row, pool: Pool, code: Code) {
  require row < plan.size()
    and pool.has(code)
    and is_free(plan, row, code)
    and is_best(plan, row, pool, code)

  spec ranked = reuse.suggestions(plan, row, pool)
  claim ranked.first()?.code == code

  prove every at in 0..ranked.size {
    (if ranked[0].nearest is some(first) {
      ranked[at].nearest is some(later) and later.meters <= first.meters
    })
      and if ranked[0].nearest?.meters == ranked[at].nearest?.meters {
        ranked[0].code <= ranked[at].code
      }
  }

  own = ranked.first_where(suggestion => suggestion.code == code) else return
  prove pool.has(ranked[0].code) and is_free(plan, row, ranked[0].code)
  if own.nearest is some(nearest) { prove is_reused_within(plan, row, code, nearest.meters + 1) }
}

fn squared_distance(one: User, other: User) -> Int {
  (east, north) = (one.east - other.east, one.north - other.north)
  east * east + north * north
}
