import ./samples { nonveteran, veteran }

const clerk = RegisterId("clerk")
const ann = nonveteran("ann", 95)
const bob = veteran("bob", 90)
const cal = nonveteran("cal", 90)
const dee = nonveteran("dee", 80)

// Runs a test on an office whose one register ranks Ann, Bob (a veteran), Cal and Dee.
fn with_office<E>(scene: fn(edit Office) fails E) {
  var office = Office.new()
  office.apply(:create(clerk, "Clerk"))
  for eligible in [dee, cal, bob, ann] { office.apply(:add(clerk, eligible)) }
  scene(edit office)
}

test "a register has to be created, once, before it's used" {
  with_office((edit office) => {
    typist = RegisterId("typist")
    expect office.apply(:add(typist, ann)) fails :no_such_register(_)
    expect office.apply(:strike(typist, ann.id, "moved")) fails :no_such_register(_)
    expect office.apply(:create(clerk, "Again")) fails :register_exists(_)

    office.apply(:create(typist, "Typist"))
    office.apply(:add(typist, ann))
    office.apply(:strike(clerk, ann.id, "moved"))
    expect office.register(typist).ranked() == [ann]
  })
}

test "a candidate is on a register once" {
  with_office((edit office) => {
    expect office.apply(:add(clerk, veteran("ann", 70))) fails :already_on_register(_)
    expect office.register(clerk).ranked() == [ann, bob, cal, dee]
  })
}

test "an entry is corrected by striking it and adding it again" {
  with_office((edit office) => {
    office.apply(:strike(clerk, dee.id, "wrong score"))
    expect office.apply(:strike(clerk, dee.id, "wrong score")) fails :not_on_register(_)
    office.apply(:add(clerk, nonveteran("dee", 99)))
    expect office.register(clerk).ranked() == [nonveteran("dee", 99), ann, bob, cal]
  })
}
