// Compares the real command with a plain model that's written from the spec and NOTES.md. The model
// stays in memory while every command replays the journal, so this also tests replay.
import server/scenarios { run_command }
import ./main
import ./sessions { run }

type Exam = clerk | typist
type Who = a | b | c | d
type Number = one | two | three | four
data Details { is_high: Bool, is_veteran: Bool, is_early: Bool }
type NameCount = Int where 1 <= it <= 5

type Step =
  | add(Exam, Who, Details)
  | strike(Exam, Who)
  | issue(Exam, Number, NameCount)
  | object(Number, Who)
  | rule(Number, Who, is_approved: Bool)
  | select(Number, Who, Who?)
  | close(Number, is_returned: Bool)

data Person { exam: Exam, who: Who, details: Details }

data Paper {
  exam: Exam,
  names: List<Person>,
  pending: List<Who> = [],
  approved: List<Who> = [],
  closing: Text? = none,
}

data Model { people: List<Person> = [], papers: Map<Number, Paper> = Map() }

fn Model.has(self, exam: Exam, who: Who) -> Bool {
  @people.any(person => person.exam == exam and person.who == who)
}

fn Model.ranked(self, exam: Exam) -> List<Person> {
  @people
    .filter(person => person.exam == exam)
    .sorted_by(
      p => (not p.details.is_high, not p.details.is_veteran, not p.details.is_early, Int(p.who))
    )
}

// Returns whether the step is allowed.
fn Model.perform(edit self, step: Step) -> Bool {
  match step {
    :add(exam, who, details) => {
      if @has(exam, who) { return false }
      for _, paper in @papers {
        if paper.exam != exam or paper.closing is not none { continue }
        if paper.names.any(p => p.who == who and p.details != details) { return false }
      }

      @people.push(Person { exam, who, details })
    }
    :strike(exam, who) => {
      if not @has(exam, who) { return false }
      @people.retain(person => person.exam != exam or person.who != who)
    }
    :issue(exam, number, count) => {
      if @papers.has(number) or @ranked(exam).is_empty() { return false }
      @papers[number] = Paper { exam, names: copy @ranked(exam).first_items(count) }
    }
    :object(number, who) => {
      if not @is_open(number) { return false }
      edit paper = @papers[number]
      if not paper.names.any(p => p.who == who and p.details.is_veteran) { return false }
      if paper.pending.has(who) or paper.approved.has(who) { return false }
      paper.pending.push(who)
    }
    :rule(number, who, is_approved) => {
      if not @is_open(number) or not @papers[number].pending.has(who) { return false }
      @papers[number].pending.retain(other => other != who)
      if is_approved { @papers[number].approved.push(who) }
    }
    :select(number, first, second) => {
      var chosen: List<Who> = [first]
      if second is some(who) { chosen.push(who) }
      if not @is_open(number) or second == first or not @may_select(@papers[number], chosen) {
        return false
      }

      exam = @papers[number].exam
      @people.retain(person => person.exam != exam or not chosen.has(person.who))
      @papers[number].closing = "selected " + chosen.map(who => who.name).join(", ")
    }
    :close(number, is_returned) => {
      if not @is_open(number) { return false }
      @papers[number].closing = if is_returned { "returned unused (r)" } else { "cancelled (r)" }
    }
  }

  true
}

fn Model.is_open(self, number: Number) -> Bool {
  @papers.get(number) is some(paper) and paper.closing is none
}

// Reads down the certificate. Once a veteran is skipped with no excuse, no nonveteran may follow.
fn Model.may_select(self, paper: Paper, chosen: [Who]) -> Bool {
  var has_skipped_veteran = false
  for person in paper.names {
    if chosen.has(person.who) {
      if has_skipped_veteran and not person.details.is_veteran { return false }
    } else if person.details.is_veteran and not paper.approved.has(person.who) {
      has_skipped_veteran = true
    }
  }

  chosen.all(who => @has(paper.exam, who) and paper.names.any(person => person.who == who))
}

fn command_for(step: Step) -> Text {
  match step {
    :add(exam, who, details) => {
      score = if details.is_high { 100 } else { 99 }
      day = if details.is_early { 10 } else { 20 }
      preference = if details.is_veteran { "--preference xp" } else { "" }
      "add {exam.name} {who.name} --name N --score {score} --applied 2026-11-{day} {preference}"
    }
    :strike(exam, who) => "strike {exam.name} {who.name} --reason r"
    :issue(exam, number, count) => "issue {exam.name} {number.name} --to M --names {count}"
    :object(number, who) => "object {number.name} {who.name} --reason r"
    :rule(number, who, is_approved) =>
      "{if is_approved { "approve" } else { "deny" }} {number.name} {who.name} --by O --reason r"
    :select(number, first, second) => "select {number.name} {first.name} {second?.name else ""}"
    :close(number, is_returned) =>
      "{if is_returned { "return" } else { "cancel" }} {number.name} --reason r"
  }
}

// Returns the rows of a printed ranking, with one space between their cells.
fn rows_in(printed: Str) -> List<Text> {
  printed.lines().filter(line => line.starts_with("  ")).map(line => line.words().list().join(" "))
}

fn rows_for(people: [Person]) -> List<Text> {
  var rows = List<Text>()
  for index, person in people {
    score = if person.details.is_high { "100.00" } else { "99.00" }
    preference = if person.details.is_veteran { "XP" } else { "-" }
    applied = if person.details.is_early { "2026-11-10" } else { "2026-11-20" }
    rows.push("{index + 1} {person.who.name} {score} {preference} {applied} N")
  }

  rows
}

fn expect_same_state(model: Model) {
  for exam in Exam.all {
    expect rows_in(run("list {exam.name}")) == rows_for(model.ranked(exam))
  }

  for number, paper in model.papers {
    printed = run("history {number.name}")
    expect printed.starts_with("Certificate {number.name} from {paper.exam.name} ")
    expect rows_in(printed) == rows_for(paper.names)
    expect printed.contains(
      if paper.closing is some(how) { "Status: {how}\n" } else { "Status: open" }
    )
    expect printed.contains("awaiting") == (paper.closing is none and not paper.pending.is_empty())
  }
}

fn perform_both(edit model: Model, step: Step) {
  expected_code = if model.perform(step) { 0 } else { 1 }
  expect run_command("data {command_for(step)}").exit_code == expected_code
}

// Random steps seldom get as far as a ruling, so each run begins with two full certificates and
// some rulings. It then tries the first one's names from the bottom up, to find where refusals
// stop, and puts back whoever was selected. While the second is still open, the same ids join the
// other register with their preferences reversed, and are certified there.
fn opening_steps(details: [Details; 4], rulings: [Bool?; 4]) -> List<Step> {
  people = Who.all.map(who => Person { exam: :clerk, who, details: details[Int(who)] })
  adds = people.map(person => Step.add(:clerk, person.who, person.details))
  var steps = adds + [:issue(:clerk, :one, 4), :issue(:clerk, :two, 4)]
  for person in people {
    reversed = Details { ..person.details, is_veteran: not person.details.is_veteran }
    steps.push(:add(:typist, person.who, reversed))
  }

  steps.push(:issue(:typist, :three, 4))
  for who in Who.all {
    steps.push(:object(:one, who))
    if rulings[Int(who)] is some(is_approved) { steps.push(:rule(:one, who, is_approved)) }
  }

  ranked = Model { people }.ranked(:clerk)
  for person in reverse ranked { steps.push(:select(:one, person.who, none)) }
  steps + adds
}

test "the command agrees with a plain model" (
  details: [Details; 4],
  rulings: [Bool?; 4],
  steps: List<Step>,
) with scenarios {
  scenarios.run(main.main, autostart: false, () => {
    _ = run("init")
    for exam in Exam.all { _ = run("create {exam.name} --title T") }
    var model = Model {}
    for step in opening_steps(details, rulings) + steps { perform_both(edit model, step) }
    expect_same_state(model)
  })
}
