// What the scenes share. season.tests has their weeks and days.
//
// A helper that returns an ExportCall doesn't send it. So a scene can send it as anyone, or hold it
// back until it's out of date.
import calls { Edit, ExportCall, Seen }
import test_tabs { BrowserTab, css }
import server/scenarios {
  Checkpoint, TestClient, anonymous, as_user, becomes_true, checkpoint, wait,
}
import ../share/weeks { Kind, Week }
import ./account
import ./board
import ./cover { Arrival }
import ./history
import ./people { Departure, Person }
import ./posting { Marking, NewWeek }
import ./practice { Details, PublicDetails }
import ./releasing { Holding }
import ./reserving { HardChoice, Offer }
import ./reset
import ./roles { Role }
import ./season { december, july, kind_of, march, march_week, march_weeks, season_weeks }
import ./sheet
import ./state { CottageNotes }

// ## People

// Every helper names a person as in "Ann", and finds them by this address.
fn address_of(name: Str) -> Text { "{name.lower_ascii()}@example.com" }

pub fn signed_in(name: Str) -> TestClient {
  signing_in = Server.account.sign_in(address_of(name), "a-password")
  as_user(name).with_login(anonymous().post_call(signing_in))
}

pub fn manager() -> TestClient { signed_in("Mo") }

// Returns someone whom the manager has invited, and their account's id.
pub fn invited(name: Str, role: Role) -> (TestClient, Text) {
  (mo, since) = (manager(), checkpoint())
  mo.send(Server.people.invite(name, address_of(name), role))
  anonymous().send(Server.reset.set_password(mailed_code(name, since), "a-password"))
  (signed_in(name), person(mo, name).id)
}

pub fn doctor(name: Str) -> TestClient { invited(name, :doctor).0 }

pub fn person(asker: TestClient, name: Str) -> Person {
  everyone = asker.send(Server.people.list())
  everyone.first_where(it => it.email == address_of(name)) else panic("not listed")
}

// Di is disabled, and Ed has been invited but hasn't joined.
pub fn add_di_and_ed() {
  manager().send(disabling(invited("Di", :doctor).1))
  manager().send(Server.people.invite("Ed", "ed@example.com", :doctor))
  wait(1m)
}

// Disables them on a warning that's up to date.
pub fn disable_as_warned(name: Str) {
  mo = manager()
  mo.send(Server.people.disable(Seen.of(person(mo, name).departure)))
}

pub fn enable(name: Str) {
  mo = manager()
  mo.send(Server.people.enable(person(mo, name).id))
}

// Disables someone who holds no weeks.
pub fn disabling(id: Str) -> ExportCall<()> {
  Server.people.disable(Seen.of(Departure { id, weeks: [] }))
}

pub fn sign_in_by_form(tab: BrowserTab, name: Str, password: Str) {
  tab.type("Email", address_of(name))
  tab.type("Password", password)
  tab.click("Sign in")
}

// Saves the first notes on a new server.
pub fn writing_notes(notes: CottageNotes) -> ExportCall<Details> {
  blank = Details { public: PublicDetails { island: "", phone: "" }, cottage_notes: "" }
  Server.practice.update(Edit.of(blank, Details { ..blank, cottage_notes: notes }))
}

// ## Posting and reserving

// Returns the manager. Unless `kind` is given, each week has its mark in season.tests.
pub fn post_weeks(posted: [Week], kind: Kind? = none) -> TestClient {
  mo = manager()
  mo.send(Server.posting.post(posted.map(week => NewWeek { week, kind: kind else kind_of(week) })))
  mo
}

pub fn post_season() -> TestClient { post_weeks(season_weeks) }

// The week as it's posted now. This signs the manager in to ask, so build a call that uses it
// before any `simulate`, and before a long loop, which would end their older sessions.
pub fn offer(week: Week) -> Seen<Offer> {
  listed = manager().send(Server.sheet.details(week.monday())).listed
  Seen.of(Offer { week, kind: listed.kind, note: listed.note })
}

pub fn edit_week(week: Week, kind: Kind, note: Str = "") {
  was = offer(week).value
  change = Edit.of(Marking { kind: was.kind, note: was.note }, Marking { kind, note })
  _ = manager().send(Server.posting.update(week, change))
}

pub fn reserve(week: Week) -> ExportCall<()> { Server.reserving.reserve(offer(week)) }

// Reserves both weeks at once.
pub fn reserve_pair(popular: Week, hard: Week) -> ExportCall<()> {
  Server.reserving.reserve_popular(offer(popular), HardChoice {
    week: hard,
    is_new: true,
    note: "",
  })
}

// Reserves a popular week with a hard one that's already held.
pub fn spend(popular: Week, hard: Week) -> ExportCall<()> {
  Server.reserving.reserve_popular(offer(popular), HardChoice {
    week: hard,
    is_new: false,
    note: "",
  })
}

pub fn change_pair(popular: Week, hard: Week, is_new: Bool = true) -> ExportCall<()> {
  Server.reserving.change_hard_week(popular, HardChoice { week: hard, is_new, note: "" })
}

// ## Freeing a week

pub fn seen_by(asker: TestClient, week: Week) -> Seen<Holding> {
  match asker.send(Server.sheet.details(week.monday())).choices {
    :doctor(:own(own)) => Seen.of(own.held.holding)
    :manager(:held(managed)) => Seen.of(managed.held.holding)
    else => panic("not held")
  }
}

pub fn giving_back(asker: TestClient, week: Week) -> ExportCall<()> {
  Server.releasing.give_back(seen_by(asker, week))
}

pub fn releasing_week(week: Week) -> ExportCall<()> {
  Server.releasing.release(seen_by(manager(), week))
}

pub fn marking_missed(week: Week) -> ExportCall<()> {
  Server.releasing.mark_missed(seen_by(manager(), week))
}

// ## Stand-ins

pub fn booking(name: Str, first_day: Int, is_used_up: Bool = false) -> ExportCall<()> {
  Server.cover.book(
    offer(march_week(first_day)),
    person(manager(), name).id,
    march(first_day),
    is_used_up,
  )
}

pub fn calling(day: Int) -> ExportCall<()> {
  Server.cover.call(march_week(day), Seen.of(offer(march_week(day)).value.kind))
}

pub fn answering(first_day: Int) -> ExportCall<()> {
  Server.cover.answer(offer(march_week(first_day)), march(first_day))
}

// From a screen that shows this doctor from `former`, which like `first_day` is a day of March.
pub fn changing_day(name: Str, former: Int, first_day: Int) -> ExportCall<()> {
  seen = Arrival {
    week: march_week(former),
    doctor_id: person(manager(), name).id,
    first_day: march(former),
  }

  Server.cover.change_first_day(Seen.of(seen), march(first_day))
}

pub type CallEnd = reserved | paired | moved_to | answered | booked | withdrawn | marked | cancelled

// Ends the call for the hard week 8–14 Mar, and puts the week back as it was.
pub fn end_call(how: CallEnd) {
  (mo, ann, week) = (manager(), signed_in("Ann"), march_week(8))
  match how {
    :reserved => ann.send(reserve(march_week(8)))
    :paired => ann.send(reserve_pair(july, week))
    :moved_to => {
      ann.send(reserve_pair(july, december))
      ann.send(change_pair(july, week))
    }
    :answered => ann.send(answering(8))
    :booked => mo.send(booking("Ann", 8))
    :withdrawn => {
      mo.send(Server.posting.withdraw(week, Seen.of(Marking { kind: :hard, note: "" })))
      _ = post_weeks(march_weeks([8]), :hard)
    }
    :marked => for kind in [Kind.popular, Kind.hard] { edit_week(march_week(8), kind) }
    :cancelled => mo.send(Server.cover.cancel(week))
  }

  if held_weeks().has(week) { mo.send(releasing_week(week)) }
}

// ## What the server says

// Returns what the person is told, or "" if the call succeeds.
pub fn refusal(asker: TestClient, call: ExportCall<()>) -> Text {
  asker.send(call) catch error { return error.message }
  ""
}

// The weeks that have a doctor, from this week on.
pub fn held_weeks() -> List<Week> {
  manager()
    .send(Server.board.upcoming()).weeks
    .filter(it => it.doctor is not none)
    .map(it => it.week)
}

// The hard weeks that a popular week's sheet offers, for making its pair or changing it.
pub fn hard_options(asker: TestClient, popular: Week) -> List<HardChoice> {
  match asker.send(Server.sheet.details(popular.monday())).choices {
    :doctor(:free(_, :paired(choice, _))) => choice.hard_options
    :doctor(:own(own)) => own.new_pair?.hard_options else panic("the pair is settled")
    else => panic("not theirs to pair")
  }
}

// Of the week that has this day.
pub fn first_day_of(day: Int) -> Int? {
  manager().send(Server.sheet.details(march(day))).listed.first_day.map(it => Int(it.day))
}

pub fn history_lines() -> List<Text> {
  manager().send(Server.history.recent()).map(it => "{it.doctor} | {it.what} | {it.weeks}")
}

// ## What a tab shows

pub fn standings(tab: BrowserTab) -> List<Text> { tab.texts(css(".tile .standing")) }

pub fn headline(tab: BrowserTab) -> List<Text> { tab.texts(css(".hero hgroup > *")) }

pub fn days_offered(tab: BrowserTab) -> List<Text> { tab.texts(css("dialog option"))[1..] }

// The question that's being asked, and the warning under it.
pub fn warning_in(tab: BrowserTab) -> List<Text> { tab.texts(css("dialog.confirm :is(h2, p)")) }

// ## Mail

// The mails that the relay has taken for them, in order.
pub fn letters_to(name: Str, since: Checkpoint) -> List<Text> {
  since.outgoing_calls("MAIL {address_of(name)}").map(mail => copy mail.body)
}

// Waits for mail, and returns the first line of the only one to them, or "" if there's none.
pub fn letter_to(name: Str, since: Checkpoint) -> Text {
  wait(30s)
  sent = letters_to(name, since)
  expect sent.size <= 1
  if sent.is_empty() { "" } else { copy sent[0].lines()[0] }
}

// Returns the code at the end of the link that starts the newest mail to them.
pub fn mailed_code(name: Str, since: Checkpoint) -> Text {
  expect becomes_true(20s, () => not letters_to(name, since).is_empty())
  line = copy letters_to(name, since).reversed()[0].lines()[0]
  Text(line.cut('#').1 else line)
}
