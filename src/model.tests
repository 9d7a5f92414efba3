// Compares the real command with a plain model that's written from the spec, README.md and
// NOTES.md. The model stays in memory while every command replays the journal, so this also tests
// replay.
import server/scenarios { run_command }
import ./sessions { events_in, on_new_machine, run }

type Exam = clerk | typist
type Who = a | b | c | d
type Number = one | two | three | four
type Category = xp | cp
data Details { is_high: Bool, category: Category?, is_early: Bool, is_renamed: Bool }
type NameCount = Int where 1 <= it <= 5

table Title | text: Str {
  first     | "T"
  lower     | "t"
  spaced    | " T"
  other     | "U"
}

type Step =
  | retitle(Exam, Title)
  | add(Exam, Who, Details)
  | strike(Exam, Who)
  | issue(Exam, Number, NameCount)
  | object(Number, Who)
  | rule(Number, Who, is_approved: Bool)
  | select(Number, Who, Who?)
  | close(Number, is_returned: Bool)
  | decline(Number, Who)
  | reconsider(Number, Who)
  | reissue(Number, new_number: Number, NameCount?)

data Person { exam: Exam, who: Who, details: Details }

fn Details.is_veteran(self) -> Bool { @category is not none }

fn Details.name(self) -> Str {
  if @is_renamed { "O" } else { "N" }
}

fn Details.score(self) -> Str {
  if @is_high { "100.00" } else { "99.00" }
}

fn Details.applied(self) -> Str {
  if @is_early { "2026-11-10" } else { "2026-11-20" }
}

// The lower this is, the higher the person stands.
fn Person.place(self) -> (Bool, Bool, Bool, Int) {
  (not @details.is_high, not @details.is_veteran(), not @details.is_early, Int(@who))
}

// `at` counts the steps.
data Struck { person: Person, at: Int }
data Declined { who: Who, number: Number, at: Int }

data Paper {
  exam: Exam,
  title: Title,
  count: NameCount,
  names: List<Person>,
  followed: List<Who>,
  events: List<Text>,
  objected: List<Who> = [],  // in the order of the first objection to each
  pending: List<Who> = [],
  approved: List<Who> = [],
  declined: List<Declined>,
  closing: Text? = none,
}

data Model {
  now: Int = 0,
  titles: [Title; 2] = [:first, :first],
  people: List<Person> = [],
  struck: List<Struck> = [],  // Each strike stays until that person is put back or selected.
  papers: Map<Number, Paper> = Map(),
}

fn Model.has(self, exam: Exam, who: Who) -> Bool {
  @people.any(person => person.exam == exam and person.who == who)
}

fn Model.ranked(self, exam: Exam) -> List<Person> {
  @people.filter(person => person.exam == exam).sorted_by(person => person.place())
}

// Returns whether the step is allowed.
fn Model.perform(edit self, step: Step) -> Bool {
  @now += 1
  match step {
    :retitle(exam, title) => {
      was = @titles[Int(exam)]
      if was == title { return false }
      @titles[Int(exam)] = title
      for _, edit paper in @papers {
        if paper.exam != exam or paper.closing is not none { continue }
        paper.title = title
        paper.events.push("Register retitled from {was.text} to {title.text}")
      }
    }
    :add(exam, who, details) => {
      if @has(exam, who) { return false }
      for _, paper in @papers {
        if paper.exam != exam or paper.closing is not none { continue }
        if paper.names.any(p => p.who == who and p.details != details) { return false }
      }

      @people.push(Person { exam, who, details })
      @struck.retain(strike => {
        was = strike.person
        (was.exam, was.who, was.details.is_high, was.details.category, was.details.is_early)
          != (exam, who, details.is_high, details.category, details.is_early)
      })

      for _, edit paper in @papers {
        if not paper.follows(exam, who) { continue }
        paper.events.push(
          if paper.names.any(p => p.who == who) {
            "Restored {who.name} to the register"
          } else {
            "Added {who.name} to the register ({details.in_words()})"
          }
        )
      }
    }
    :strike(exam, who) => {
      if not @has(exam, who) { return false }
      leaving = @people.filter(person => person.exam == exam and person.who == who)
      @struck.append(leaving.map(person => Struck { person, at: @now }))
      @people.retain(person => person.exam != exam or person.who != who)
      for _, edit paper in @papers {
        if paper.follows(exam, who) { paper.events.push("Struck {who.name} from the register: r") }
      }
    }
    :issue(exam, number, count) => return @issue(exam, number, count, [], "Issued to M")
    :reissue(number, new_number, count) => {
      if not @is_open(number) { return false }
      was = @papers[number]
      event = "Issued to M, in place of {number.name}"
      if not @issue(was.exam, new_number, count else was.count, was.declined, event) {
        return false
      }

      @close(number, "cancelled (reissued as {new_number.name})")
    }
    :object(number, who) => {
      if not @is_open(number) { return false }
      edit paper = @papers[number]
      if not paper.names.any(p => p.who == who and p.details.is_veteran()) { return false }
      if paper.pending.has(who) or paper.approved.has(who) { return false }
      _ = paper.objected.push_unique(who)
      paper.pending.push(who)
      paper.events.push("Objection to {who.name} filed: r")
    }
    :rule(number, who, is_approved) => {
      if not @is_open(number) or not @papers[number].pending.has(who) { return false }
      @papers[number].pending.retain(other => other != who)
      if is_approved { @papers[number].approved.push(who) }
      decision = if is_approved { "approved" } else { "denied" }
      @papers[number].events.push("Objection to {who.name} {decision} by O: r")
    }
    :select(number, first, second) => {
      var chosen: List<Who> = [first]
      if second is some(who) { chosen.push(who) }
      if not @is_open(number) or second == first or not @may_select(@papers[number], chosen) {
        return false
      }

      exam = @papers[number].exam
      @people.retain(person => person.exam != exam or not chosen.has(person.who))
      @struck.retain(was => was.person.exam != exam or not chosen.has(was.person.who))
      @close(number, "selected " + chosen.map(who => who.name).join(", "))
      for _, edit paper in @papers {
        gone = chosen.filter(who => paper.follows(exam, who)).map(who => who.name).join(", ")
        if gone != "" {
          paper.events.push("Certificate {number.name} selected {gone}")
        }
      }
    }
    :close(number, is_returned) => {
      if not @is_open(number) { return false }
      @close(number, if is_returned { "returned unused (r)" } else { "cancelled (r)" })
    }
    :decline(number, who) => {
      if not @is_open(number) { return false }
      edit paper = @papers[number]
      if not paper.names.any(p => p.who == who) or paper.has_declined(who) { return false }
      paper.declined.push(Declined { who, number, at: @now })
      paper.events.push("Declination by {who.name}: r")
    }
    :reconsider(number, who) => {
      if not @is_open(number) or not @papers[number].has_declined(who) { return false }
      @papers[number].declined.retain(other => other.who != who)
      @papers[number].events.push("Declination by {who.name} withdrawn: r")
    }
  }

  true
}

// Returns whether the certificate can be issued.
fn Model.issue(
  edit self,
  exam: Exam,
  number: Number,
  count: NameCount,
  inherited: [Declined],
  event: Text,
) -> Bool {
  willing = @ranked(exam).filter(person => not inherited.any(each => each.who == person.who))
  if @papers.has(number) or willing.is_empty() { return false }
  names = copy willing.first_items(count)
  struck = @struck.filter(was => {
    was.person.exam == exam
      and (names.size < count or was.person.place() < names[names.size - 1].place())
  })

  earlier = struck.map(was => (was.at, strike_event(was.person))) + inherited.map(each => {
    (each.at, "Before the issue, {each.who.name} declined certificate {each.number.name}: r")
  })

  @papers[number] = Paper {
    exam,
    title: @titles[Int(exam)],
    count,
    names,
    followed: names.map(person => person.who)
      + struck.map(was => was.person.who)
      + inherited.map(each => each.who),
    events: earlier.sorted().map(each => each.1) + [event],
    declined: inherited,
  }

  true
}

fn Model.close(edit self, number: Number, how: Str) {
  @papers[number].closing = how
  @papers[number].events.push("Closed: {how}")
}

fn Paper.has_declined(self, who: Who) -> Bool { @declined.any(each => each.who == who) }

fn Paper.status(self) -> Text {
  if @closing is some(how) { return how }
  waiting = @objected.filter(who => @pending.has(who)).map(who => who.name).join(", ")
  declined = @names.filter(p => @has_declined(p.who)).map(p => p.who.name).join(", ")
  "open"
    + (if waiting == "" { "" } else { ", awaiting a ruling on {waiting}" })
    + (if declined == "" { "" } else { "; declined by {declined}" })
}

fn Paper.follows(self, exam: Exam, who: Who) -> Bool {
  @closing is none and @exam == exam and @followed.has(who)
}

fn Details.in_words(self) -> Text {
  preference = @category?.name.upper_ascii() else "no preference"
  "{@name()}, {@score()}, {preference}, applied {@applied()}"
}

fn strike_event(was: Person) -> Text {
  "Before the issue, struck {was.who.name} ({was.details.in_words()}): r"
}

fn Model.is_open(self, number: Number) -> Bool {
  @papers.get(number) is some(paper) and paper.closing is none
}

// Reads down the certificate. Once a veteran is skipped with no excuse, no nonveteran may follow.
fn Model.may_select(self, paper: Paper, chosen: [Who]) -> Bool {
  var has_skipped_veteran = false
  for person in paper.names {
    if chosen.has(person.who) {
      if has_skipped_veteran and not person.details.is_veteran() { return false }
    } else if person.details.is_veteran() and not paper.approved.has(person.who) {
      has_skipped_veteran = true
    }
  }

  chosen.all(who => @has(paper.exam, who) and paper.names.any(person => person.who == who))
    and not chosen.any(who => paper.has_declined(who))
}

fn command_for(step: Step) -> Text {
  match step {
    :retitle(exam, title) => "retitle {exam.name} --title '{title.text}'"
    :add(exam, who, details) => {
      preference = details.category.map(category => "--preference {category.name}") else ""
      entry = "--name {details.name()} --score {details.score()} --applied {details.applied()}"
      "add {exam.name} {who.name} {entry} {preference}"
    }
    :strike(exam, who) => "strike {exam.name} {who.name} --reason r"
    :issue(exam, number, count) => "issue {exam.name} {number.name} --to M --names {count}"
    :object(number, who) => "object {number.name} {who.name} --reason r"
    :rule(number, who, is_approved) =>
      "{if is_approved { "approve" } else { "deny" }} {number.name} {who.name} --by O --reason r"
    :select(number, first, second) => "select {number.name} {first.name} {second?.name else ""}"
    :close(number, is_returned) =>
      "{if is_returned { "return" } else { "cancel" }} {number.name} --reason r"
    :decline(number, who) => "decline {number.name} {who.name} --reason r"
    :reconsider(number, who) => "reconsider {number.name} {who.name} --reason r"
    :reissue(number, new_number, count) =>
      "reissue {number.name} {new_number.name} {count.map(n => "--names {n}") else ""}"
  }
}

// Returns the rows of a printed ranking, with one space between their cells.
fn rows_in(printed: Str) -> List<Text> {
  printed.lines().filter(line => line.starts_with("  ")).map(line => line.words().list().join(" "))
}

fn rows_for(people: [Person]) -> List<Text> {
  var rows = List<Text>()
  for index, person in people {
    details = person.details
    preference = details.category?.name.upper_ascii() else "-"
    entry = "{details.score()} {preference} {details.applied()} {details.name()}"
    rows.push("{index + 1} {person.who.name} {entry}")
  }

  rows
}

fn expect_same_state(model: Model) {
  for exam in Exam.all {
    expect rows_in(run("list {exam.name}")) == rows_for(model.ranked(exam))
    row = run("registers").lines()[1 + Int(exam)]
    expect row.starts_with(exam.name)
      and row.ends_with("{model.ranked(exam).size}  {model.titles[Int(exam)].text}")
  }

  for number, paper in model.papers {
    printed = run("history {number.name}")
    expect printed.lines()[0]
      == "Certificate {number.name} from {paper.exam.name} ({paper.title.text})"
    expect rows_in(printed) == rows_for(paper.names)
    expect events_in(printed) == paper.events
    expect printed.contains("Status: {paper.status()}\n")
  }
}

// Whoever a history calls restored has to have been added just then, with the details that its
// certificate shows. This doesn't ask the model. The steps were a minute apart, from 09:00.
fn expect_true_restorations(history: Str, steps: [Step]) {
  for line in history.lines() {
    if not line.contains("Restored") { continue }
    hour = line[11..13].to_int() else panic("a line begins with its time")
    minute = line[14..16].to_int() else panic("a line begins with its time")
    :add(exam, who, details) = steps[60 * (hour - 9) + minute] else panic("that wasn't an add")
    entry = rows_for([Person { exam, who, details }])[0].cut(' ').1
    expect line.ends_with("Restored {who.name} to the register")
    expect rows_in(history).any(row => row.cut(' ').1 == entry)
  }
}

// Takes the steps in both. A history also has to stay just as it was when its certificate closed.
fn expect_agreement(steps: [Step]) {
  on_new_machine(() => {
    _ = run("init")
    for exam in Exam.all { _ = run("create {exam.name} --title T") }
    var model = Model {}, at_closing = Map<Number, Text>()
    for step in steps {
      expected_code = if model.perform(step) { 0 } else { 1 }
      expect run_command("data {command_for(step)}").exit_code == expected_code
      if expected_code == 0
          and step is :select(number, _, _) | :close(number, _) | :reissue(number, _, _) {
        at_closing[number] = run("history {number.name}")
      }

      scenarios.move_clock(1m)
    }

    for number, _ in model.papers {
      expect_true_restorations(run("history {number.name}"), steps)
    }

    expect_same_state(model)
    for number, printed in at_closing { expect run("history {number.name}") == printed }
  })
}

// Random steps seldom get as far as a ruling, so each run begins with two full certificates and
// some rulings. It then tries the first one's names from the bottom up, to find where refusals
// stop, and puts back whoever was selected. While the second is still open, the same ids join the
// other register with their preferences reversed, and are certified there.
fn opening_steps(details: [Details; 4], rulings: [Bool?; 4]) -> List<Step> {
  people = Who.all.map(who => Person { exam: :clerk, who, details: details[Int(who)] })
  adds = people.map(person => Step.add(:clerk, person.who, person.details))
  var steps = adds + [:issue(:clerk, :one, 4), :issue(:clerk, :two, 4)]
  for person in people {
    category: Category? = if person.details.is_veteran() { none } else { :xp }
    steps.push(:add(:typist, person.who, Details { ..person.details, category }))
  }

  steps.push(:issue(:typist, :three, 4))
  for who in Who.all {
    steps.push(:object(:one, who))
    if rulings[Int(who)] is some(is_approved) { steps.push(:rule(:one, who, is_approved)) }
  }

  ranked = Model { people }.ranked(:clerk)
  for person in reverse ranked { steps.push(:select(:one, person.who, none)) }
  steps + adds
}

test "the command agrees with a plain model" (
  details: [Details; 4],
  rulings: [Bool?; 4],
  steps: List<Step>,
) with scenarios {
  expect_agreement(opening_steps(details, rulings) + steps)
}

// Random steps seldom strike someone and bring them back much as they were, so these moves do.
type Move = leave(Exam, Who) | come_back(Exam, Who, Amendment?) | hire(Exam, Who)
type Amendment = score | category | preference | date | name

fn amended(was: Details, amendment: Amendment?) -> Details {
  match amendment {
    none => was
    some(:score) => Details { ..was, is_high: not was.is_high }
    some(:category) => Details { ..was, category: if was.category == :xp { :cp } else { :xp } }
    some(:preference) => Details { ..was, category: none }
    some(:date) => Details { ..was, is_early: not was.is_early }
    some(:name) => Details { ..was, is_renamed: not was.is_renamed }
  }
}

// A hire is made from the certificate that `numbers` gives for its register, while that's free.
fn steps_for(moves: [Move], details: [Details; 4], numbers: [Number; 2]) -> List<Step> {
  moves.flat_map(move => match move {
    :leave(exam, who) => [Step.strike(exam, who)]
    :come_back(exam, who, amendment) => [
      Step.strike(exam, who),
      Step.add(exam, who, amended(details[Int(who)], amendment)),
    ]
    :hire(exam, who) => [
      Step.issue(exam, numbers[Int(exam)], 4),
      Step.select(numbers[Int(exam)], who, none),
    ]
  })
}

test "a history agrees with the model, whoever came and went before and after the issue" (
  details: [Details; 4],
  before: [Move; 10],
  count: NameCount,
  while_open: [Move; 4],
  after: List<Move>,
) with scenarios {
  var steps = Exam.all.flat_map(exam => Who.all.map(who => Step.add(exam, who, details[Int(who)])))
  steps += steps_for(before, details, [:two, :three]) + [:issue(:clerk, :one, count)]
  steps += steps_for(while_open, details, [:four, :three]) + [:close(:one, true)]
  expect_agreement(steps + steps_for(after, details, [:four, :three]))
}

// Random steps seldom build a chain of reissues, so these things happen to each link of one.
type Reply = declines(Who) | reconsiders(Who) | is_struck(Who) | comes_back(Who, Amendment?)

fn step_for(reply: Reply, number: Number, details: [Details; 4]) -> Step {
  match reply {
    :declines(who) => :decline(number, who)
    :reconsiders(who) => :reconsider(number, who)
    :is_struck(who) => :strike(:clerk, who)
    :comes_back(who, amendment) => :add(:clerk, who, amended(details[Int(who)], amendment))
  }
}

test "a chain of reissues agrees with the model" (
  details: [Details; 4],
  first_count: NameCount,
  counts: [NameCount?; 3],
  replies: [[Reply; 5]; 4],
  titles: [Title; 4],
) with scenarios {
  var steps = Who.all.map(who => Step.add(:clerk, who, details[Int(who)]))
  steps.push(:issue(:clerk, :one, first_count))
  for link, number in Number.all {
    if link > 0 {
      steps.push(:reissue(Number.all[link - 1], number, counts[link - 1]))
    }

    steps += replies[link].map(reply => step_for(reply, number, details))
    steps.push(:retitle(:clerk, titles[link]))
  }

  // This tries everyone on whichever certificate is left open.
  for number in Number.all { steps += Who.all.map(who => Step.select(number, who, none)) }
  expect_agreement(steps)
}
