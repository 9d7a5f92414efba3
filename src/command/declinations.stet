// The declinations that stand on a certificate, traced back through its chain of reissues. The
// office can't say these of a closed certificate, or where each was recorded.
import rules/changes { Change }
import rules/fields { CandidateId, CertificateId, SavedText }
import rules/past
import storage/journal { Entry }

// `position` is that of the declination's entry, and `certificate` is the one that was declined.
pub data Declination {
  position: Size,
  certificate: CertificateId,
  candidate: CandidateId,
  reason: SavedText,
}

// Returns those that stand on the certificate `id` after `entries`, newest first.
pub fn standing(entries: [Entry], id: CertificateId) -> List<Declination> {
  spec changes = entries.map(entry => entry.change)
  claim every each: Declination { result.has(each) == stands(changes, id, each) }

  // `current` is the certificate of the chain that was open at this point. Only a candidate's
  // latest word counts, so the earlier ones are ignored once they're `settled`.
  var current = id, settled = Set<CandidateId>(), found = List<Declination>()
  for position, entry in reverse entries {
    invariant every candidate: CandidateId {
      settled.has(candidate)
        or past.declination(changes, id, candidate)
          == past.declination(changes[..position], current, candidate)
    }

    invariant every each: Declination {
      found.has(each) == (settled.has(each.candidate) and stands(changes, id, each))
    }

    match entry.change {
      :decline(on, candidate, reason) if on == current and not settled.has(candidate) => {
        settled.add(candidate)
        found.push(Declination { position, certificate: on, candidate, reason })
      }
      :reconsider(on, candidate, _) if on == current => settled.add(candidate)
      :reissue(cancelled, _, replacement) if replacement.id == current => current = cancelled
      :issue(first) if first.id == current => break
      else => {}
    }
  }

  found
}

spec fn stands(changes: [Change], id: CertificateId, each: Declination) -> Bool {
  each.position < changes.size
    and past.declination(changes, id, each.candidate) == each.position
    and changes[each.position] == :decline(each.certificate, each.candidate, each.reason)
}
