// A small season for the scenes to use, and the calls that they make most.
import calls { ExportCall, Seen }
import server/scenarios { TestClient }
import ../share/weeks { Kind, Week, week }
import ./account { manager }
import ./posting { NewWeek }
import ./reserving { HardChoice, Offer }

// Scenes begin on 1 March 2027, so March's weeks are for those in which time passes.
pub const march_popular = week("2027-03-08")
pub const march_hard = week("2027-03-15")
pub const july = week("2027-07-05")
pub const late_july = week("2027-07-26")
pub const october = week("2027-10-04")
pub const december = week("2027-12-06")
pub const january = week("2028-01-10")

const marks: List<(Week, Kind)> = [
  (march_popular, :popular), (march_hard, :hard), (july, :popular), (late_july, :popular),
  (october, :ordinary), (december, :hard), (january, :hard),
]

// These aren't in the season, so a scene posts those that it needs.
pub const hard_52_after_july = week("2028-07-03")
pub const hard_53_after_july = week("2028-07-10")
pub const july_2028 = week("2028-07-17")
pub const december_2028 = week("2028-12-04")
pub const january_2030 = week("2030-01-07")

const later_marks: List<(Week, Kind)> = [
  (hard_52_after_july, :hard), (hard_53_after_july, :hard), (july_2028, :popular),
  (december_2028, :hard), (january_2030, :hard),
]

fn kind_of(wanted: Week) -> Kind {
  (marks + later_marks).first_where(mark => mark.0 == wanted)?.1 else :ordinary
}

// Posts these weeks, and returns the manager.
pub fn post_weeks(posted: [Week]) -> TestClient {
  mo = manager()
  mo.send(Server.posting.post(posted.map(it => NewWeek { week: it, kind: kind_of(it) })))
  mo
}

pub fn post_season() -> TestClient { post_weeks(marks.map(mark => mark.0)) }

pub fn offer(wanted: Week) -> Seen<Offer> {
  Seen.of(Offer { week: wanted, kind: kind_of(wanted), note: "" })
}

pub fn reserve(wanted: Week) -> ExportCall<()> { Server.reserving.reserve(offer(wanted)) }

// Reserves both weeks at once.
pub fn reserve_pair(popular: Week, hard: Week) -> ExportCall<()> {
  Server.reserving.reserve_popular(offer(popular), HardChoice {
    week: hard,
    is_new: true,
    note: "",
  })
}

// Reserves a popular week with a hard one that's already held.
pub fn spend(popular: Week, hard: Week) -> ExportCall<()> {
  Server.reserving.reserve_popular(offer(popular), HardChoice {
    week: hard,
    is_new: false,
    note: "",
  })
}

pub fn change_pair(popular: Week, hard: Week, is_new: Bool = true) -> ExportCall<()> {
  Server.reserving.change_hard_week(popular, HardChoice { week: hard, is_new, note: "" })
}

// Returns what the person is told, or "" if the call succeeds.
pub fn refusal(asker: TestClient, call: ExportCall<()>) -> Text {
  asker.send(call) catch error { return error.message }
  ""
}
