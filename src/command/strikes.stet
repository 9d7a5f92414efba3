// The strikes that shaped a certificate, by taking someone from a place that it would have reached.
import time
import rules/certificate { Certificate }
import rules/fields { CandidateId, RegisterId, SavedText, Score }
import rules/office { Office }
import rules/ranking { Eligible, Preference }
import storage/journal { Entry }

// `position` is that of the strike's entry, and `eligible` is as the register had it just then.
pub data Strike { position: Size, eligible: Eligible, reason: SavedText }

// What has to be the same for a candidate to count as put back. The name may differ.
data Terms { id: CandidateId, score: Score, preference: Preference?, applied: time.Date }

fn terms(eligible: Eligible) -> Terms {
  Terms {
    id: eligible.id,
    score: eligible.score,
    preference: eligible.preference,
    applied: eligible.applied,
  }
}

// Returns whether someone with this entry would have been on the certificate.
fn would_reach(certificate: Certificate, eligible: Eligible) -> Bool {
  claim result == is_within(certificate, eligible)

  if certificate.is_short() { return true }
  eligible.outranks(certificate.names.last() else panic("an empty register can't be certified"))
}

// Returns the strikes that a history has to list. `entries` are those before the certificate's
// issue.
pub fn before_issue(office: Office, entries: [Entry], certificate: Certificate) -> List<Strike> {
  claim every strike: Strike {
    result.has(strike)
      == (took_off(entries, certificate.register, strike)
        and is_within(certificate, strike.eligible)
        and every later in strike.position + 1..entries.size {
          not puts_back(entries[later], certificate.register, strike.eligible)
            and not selects(office, entries[later], certificate.register, strike.eligible.id)
        })
  }

  claim is_oldest_first(result)

  var strikes = from_above(entries, certificate)
  added = last_added(entries, certificate)
  selected = last_selected(office, entries, certificate.register)
  strikes.retain(strike => {
    not is_after(added.get(terms(strike.eligible)), strike)
      and not is_after(selected.get(strike.eligible.id), strike)
  })

  strikes
}

fn is_after(position: Size?, strike: Strike) -> Bool {
  position is some(at) and at > strike.position
}

// A strike's entry has only an id, so the details come from that candidate's latest add.
fn from_above(entries: [Entry], certificate: Certificate) -> List<Strike> {
  claim every strike: Strike {
    result.has(strike)
      == (took_off(entries, certificate.register, strike)
        and is_within(certificate, strike.eligible))
  }

  claim is_oldest_first(result)

  var latest = Map<CandidateId, read Eligible>(), strikes = List<Strike>()
  for position, entry in entries {
    invariant every id: CandidateId {
      latest.get(id) == details_as_added(entries[..position], certificate.register, id)
    }

    invariant every strike: Strike {
      strikes.has(strike)
        == (strike.position < position
          and took_off(entries, certificate.register, strike)
          and is_within(certificate, strike.eligible))
    }

    invariant is_oldest_first(strikes)

    if entry.change is :add(to, eligible) and to == certificate.register {
      latest[eligible.id] = eligible
    }

    if entry.change is :strike(from, candidate, reason) and from == certificate.register {
      eligible = latest.get(candidate) else panic("only someone who was added can be struck")
      if would_reach(certificate, eligible) { strikes.push(Strike { position, eligible, reason }) }
    }
  }

  strikes
}

// Returns the position of the last add on each set of terms that the certificate would reach.
fn last_added(entries: [Entry], certificate: Certificate) -> Map<Terms, Size> {
  claim every was: Eligible {
    if result.get(terms(was)) is some(at) {
      at < entries.size and puts_back(entries[at], certificate.register, was)
    }
  }

  claim every at, entry in entries {
    every was: Eligible {
      if is_within(certificate, was) and puts_back(entry, certificate.register, was) {
        result.get(terms(was)) is some(latest) and latest >= at
      }
    }
  }

  var positions = Map<Terms, Size>()
  for position, entry in entries {
    if entry.change is :add(to, eligible)
        and to == certificate.register
        and would_reach(certificate, eligible) {
      positions[terms(eligible)] = position
    }
  }

  positions
}

// Returns the position of each candidate's last selection.
fn last_selected(office: Office, entries: [Entry], register: RegisterId) -> Map<CandidateId, Size> {
  claim every id, at in result {
    at < entries.size and selects(office, entries[at], register, id)
  }

  claim every at, entry in entries {
    every id: CandidateId {
      if selects(office, entry, register, id) { result.get(id) is some(latest) and latest >= at }
    }
  }

  var positions = Map<CandidateId, Size>()
  for position, entry in entries {
    :close(id, :selected(chosen)) = entry.change else continue
    if office.closed[id].certificate.register != register { continue }
    for candidate in chosen { positions[candidate] = position }
  }

  positions
}

// The rest is only for the claims.

// Any place counts if the certificate came up short, and otherwise those above its last name.
spec fn is_within(certificate: Certificate, eligible: Eligible) -> Bool {
  (certificate.asked_for is some(count) and count > certificate.names.size)
    or (certificate.names.last() is some(last) and eligible.outranks(last))
}

// Returns the details with which this candidate was most recently added.
spec fn details_as_added(
  entries: [Entry],
  register: RegisterId,
  candidate: CandidateId,
) -> Eligible? {
  claim if result is some(eligible) { eligible.id == candidate }

  last = entries.last() else return none
  match last.change {
    :add(to, eligible) if to == register and eligible.id == candidate => eligible
    else => details_as_added(entries[..entries.size - 1], register, candidate)
  }
}

spec fn took_off(entries: [Entry], register: RegisterId, strike: Strike) -> Bool {
  strike.position < entries.size
    and entries[strike.position].change == :strike(register, strike.eligible.id, strike.reason)
    and details_as_added(entries[..strike.position], register, strike.eligible.id)
      == strike.eligible
}

spec fn puts_back(entry: Entry, register: RegisterId, was: Eligible) -> Bool {
  entry.change is :add(to, added)
    and (to, added.id) == (register, was.id)
    and (added.score, added.preference, added.applied) == (was.score, was.preference, was.applied)
}

spec fn selects(
  office: Office,
  entry: Entry,
  register: RegisterId,
  candidate: CandidateId,
) -> Bool {
  entry.change is :close(id, :selected(chosen))
    and chosen.has(candidate)
    and office.issued(id)?.register == register
}

spec fn is_oldest_first(strikes: [Strike]) -> Bool {
  every j in 0..strikes.size {
    every i in 0..j { strikes[i].position < strikes[j].position }
  }
}
