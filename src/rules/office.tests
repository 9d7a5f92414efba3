import ./certificate { Ruling }
import ./samples { nonveteran, veteran }

const clerk = RegisterId("clerk")
const first = CertificateId("first")
const second = CertificateId("second")
const ann = nonveteran("ann", 95)
const bob = veteran("bob", 90)
const cal = nonveteran("cal", 90)
const dee = nonveteran("dee", 80)

// Runs a test on an office whose one register ranks Ann, Bob (a veteran), Cal and Dee.
fn with_office<E>(scene: fn(edit Office) fails E) {
  session((edit office) => {
    office.apply(:create(clerk, "Clerk"))
    for eligible in [dee, cal, bob, ann] { office.apply(:add(clerk, eligible)) }
    scene(edit office)
  })
}

fn issue(edit office: Office, id: CertificateId, count: Size) {
  office.apply(office.draft_issue(id, clerk, "M. Gray", count))
}

fn select(edit office: Office, id: CertificateId, chosen: [Eligible]) {
  office.apply(:close(id, :selected(chosen.map(name => name.id))))
}

fn object(edit office: Office, id: CertificateId, name: Eligible) {
  office.apply(:object(id, name.id, "No license"))
}

fn rule(edit office: Office, id: CertificateId, name: Eligible, is_approved: Bool) {
  office.apply(:rule(id, name.id, Ruling { is_approved, official: "R. Hale", reason: "Reviewed" }))
}

test "a register has to be created, once, before it's used" {
  with_office((edit office) => {
    typist = RegisterId("typist")
    expect office.apply(:add(typist, ann)) fails :no_such_register(_)
    expect office.apply(:strike(typist, ann.id, "moved")) fails :no_such_register(_)
    expect office.apply(:create(clerk, "Again")) fails :register_exists(_)

    office.apply(:create(typist, "Typist"))
    office.apply(:add(typist, ann))
    office.apply(:strike(clerk, ann.id, "moved"))
    expect office.register(typist).ranked() == [ann]
  })
}

test "a candidate is on a register once" {
  with_office((edit office) => {
    expect office.apply(:add(clerk, veteran("ann", 70))) fails :already_on_register(_)
    expect office.register(clerk).ranked() == [ann, bob, cal, dee]
  })
}

test "an entry is corrected by striking it and adding it again" {
  with_office((edit office) => {
    office.apply(:strike(clerk, dee.id, "wrong score"))
    expect office.apply(:strike(clerk, dee.id, "wrong score")) fails :not_on_register(_)
    office.apply(:add(clerk, nonveteran("dee", 99)))
    expect office.register(clerk).ranked() == [nonveteran("dee", 99), ann, bob, cal]
  })
}

test "a certificate keeps the names that it was issued with" {
  with_office((edit office) => {
    issue(edit office, first, 3)
    office.apply(:strike(clerk, ann.id, "moved"))
    issue(edit office, second, 9)
    expect office.open[first].certificate.names == [ann, bob, cal]
    expect office.open[second].certificate.names == [bob, cal, dee]
  })
}

test "a certificate is closed once, and its id is never used again" {
  outcome = each(Outcome.returned("no funds"), Outcome.cancelled("issued in error"))
  with_office((edit office) => {
    expect office.apply(:close(first, outcome)) fails :no_such_certificate(_)
    issue(edit office, first, 3)
    expect issue(edit office, first, 3) fails :certificate_exists(_)

    office.apply(:close(first, outcome))
    expect office.open.is_empty() and office.closed[first].outcome == outcome
    expect office.apply(:close(first, outcome)) fails :certificate_is_closed(_)
    expect issue(edit office, first, 3) fails :certificate_exists(_)
    expect office.register(clerk).ranked() == [ann, bob, cal, dee]
  })
}

test "a certificate needs names, and they have to be on the register" {
  with_office((edit office) => {
    stale = office.draft_issue(first, clerk, "M. Gray", 3)
    for name in [ann, bob, cal, dee] { office.apply(:strike(clerk, name.id, "moved")) }
    expect issue(edit office, first, 3) fails :register_is_empty(_)
    expect office.apply(stale) fails :not_on_register(_)
  })
}

test "someone on an open certificate can be restored, but not with other details" {
  with_office((edit office) => {
    issue(edit office, first, 3)
    office.apply(:strike(clerk, cal.id, "in error"))
    office.apply(:add(clerk, cal))

    office.apply(:strike(clerk, cal.id, "has a preference"))
    expect office.apply(:add(clerk, veteran("cal", 90))) fails :certified_differently(_, _)
    office.apply(:close(first, :cancelled("Cal has a preference")))
    office.apply(:add(clerk, veteran("cal", 90)))
  })
}

test "an open certificate keeps holding someone to their details as others close" {
  with_office((edit office) => {
    issue(edit office, first, 3)
    issue(edit office, second, 3)
    office.apply(:close(each(first, second), :cancelled("Duplicate")))
    office.apply(:strike(clerk, cal.id, "in error"))
    office.apply(:add(clerk, cal))
    office.apply(:strike(clerk, cal.id, "has a preference"))
    expect office.apply(:add(clerk, veteran("cal", 90))) fails :certified_differently(_, _)
  })
}

test "a certificate has no bearing on the same id in another register" {
  with_office((edit office) => {
    typist = RegisterId("typist")
    office.apply(:create(typist, "Typist"))
    issue(edit office, first, 3)
    office.apply(:add(typist, veteran("ann", 70)))
    select(edit office, first, [ann])
    expect office.register(typist).ranked() == [veteran("ann", 70)]
  })
}

test "a nonveteran can't be selected over a veteran who stands higher" {
  with_office((edit office) => {
    issue(edit office, first, 4)
    expect select(edit office, first, [cal]) fails :passes_over([_])
    expect select(edit office, first, [ann, dee]) fails :passes_over([_])
    expect office.open.has(first) and office.register(clerk).ranked() == [ann, bob, cal, dee]
  })
}

test "anyone else may be passed over, and a veteran who is selected too isn't" {
  chosen: List<Eligible> = each([ann], [bob], [dee, bob])
  with_office((edit office) => {
    issue(edit office, first, 4)
    select(edit office, first, chosen)
    expect office.open.is_empty()
    expect office.register(clerk).ranked()
      == [ann, bob, cal, dee].filter(name => not chosen.has(name))
  })
}

test "a veteran may be selected over another veteran" {
  with_office((edit office) => {
    office.apply(:add(clerk, veteran("eve", 70)))
    issue(edit office, first, 5)
    select(edit office, first, [veteran("eve", 70)])
  })
}

test "striking a veteran doesn't clear the way for a nonveteran" {
  with_office((edit office) => {
    issue(edit office, first, 3)
    office.apply(:strike(clerk, bob.id, "declined"))
    expect select(edit office, first, [cal]) fails :passes_over(_)
    expect select(edit office, first, [bob, cal]) fails :not_on_register(_)
  })
}

test "a selection has to be from the certificate, and nobody is selected twice" {
  with_office((edit office) => {
    issue(edit office, first, 3)
    issue(edit office, second, 3)
    expect select(edit office, first, [bob, dee]) fails :not_on_certificate(_)
    expect select(edit office, first, [ann, ann]) fails :selected_twice(_)
    select(edit office, first, [ann])
    expect select(edit office, second, [ann]) fails :not_on_register(_)
  })
}

test "only an approved objection lets a veteran be passed over" {
  with_office((edit office) => {
    issue(edit office, first, 3)
    object(edit office, first, bob)
    expect select(edit office, first, [cal]) fails :passes_over(_)
    rule(edit office, first, bob, is_approved: false)
    expect select(edit office, first, [cal]) fails :passes_over(_)

    object(edit office, first, bob)
    rule(edit office, first, bob, is_approved: true)
    select(edit office, first, [cal])
    expect office.register(clerk).ranked() == [ann, bob, dee]
  })
}

test "an approval covers one eligible on one certificate" {
  with_office((edit office) => {
    office.apply(:add(clerk, veteran("eve", 85)))
    issue(edit office, first, 5)
    issue(edit office, second, 5)
    object(edit office, first, bob)
    rule(edit office, first, bob, is_approved: true)
    expect select(edit office, second, [cal]) fails :passes_over(_)
    expect select(edit office, first, [dee]) fails :passes_over([id]) and id == CandidateId("eve")
  })
}

test "an objection names a veteran on an open certificate, and is ruled on once" {
  with_office((edit office) => {
    issue(edit office, first, 3)
    expect object(edit office, first, ann) fails :has_no_preference(_)
    expect object(edit office, first, dee) fails :not_on_certificate(_)
    expect rule(edit office, first, bob, true) fails :no_pending_objection(_)

    object(edit office, first, bob)
    expect object(edit office, first, bob) fails :objection_is_pending(_)
    rule(edit office, first, bob, is_approved: true)
    expect object(edit office, first, bob) fails :objection_is_approved(_)
    expect rule(edit office, first, bob, false) fails :no_pending_objection(_)
  })
}

test "an objection lapses when its certificate is closed" {
  with_office((edit office) => {
    issue(edit office, first, 3)
    object(edit office, first, bob)
    select(edit office, first, [bob])
    expect rule(edit office, first, bob, true) fails :certificate_is_closed(_)
    expect object(edit office, first, bob) fails :certificate_is_closed(_)
  })
}
