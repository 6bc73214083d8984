import ../share/weeks { week }
import ./state { Posting }

type Doctor = ann | bo

// Numbers choose among the popular weeks, the hard ones or all of them.
type Step =
  | take_pair(Doctor, u8, u8)
  | move_pair(Doctor, u8, u8)
  | book(Doctor, u8)
  | release(u8)
  | disable(Doctor)
  | next_week

const first_week = week("2027-03-01")
const popular_weeks: List<Week> = [1, 2, 4, 7].map(later => first_week + Week(later))
const hard_weeks: List<Week> = [5, 8].map(later => first_week + Week(later))

fn among(weeks: [Week], number: u8) -> Week { weeks[Int(number) % weeks.size] }

// The test keeps its own account of which hard week paid for each popular week that's still held.
data Payment { doctor_id: Text, popular: Week, hard: Week }

test "a hard week unlocks a popular one exactly when it hasn't paid for one that its doctor has kept" (
  steps: [Step; 40],
) {
  var db = State {}, this_week = first_week, payments = List<Payment>()
  for popular in popular_weeks { db.postings.put(popular, Posting { kind: :popular }) }
  for hard in hard_weeks { db.postings.put(hard, Posting { kind: :hard }) }
  for step in steps {
    match step {
      :take_pair(doctor, i, j) | :move_pair(doctor, i, j) => {
        paid = Payment {
          doctor_id: doctor.name,
          popular: among(popular_weeks, i),
          hard: among(hard_weeks, j),
        }

        if pay(edit db, paid, this_week, is_move: step is :move_pair(_, _, _)) {
          payments.retain(it => it.popular != paid.popular)
          payments.push(paid)
        }
      }
      :book(doctor, j) => {
        hard = among(hard_weeks, j)
        _ = stand_in(
          edit db,
          doctor.name,
          hard,
          hard.monday(),
          this_week,
          this_week.monday(),
        ) catch _ {}
      }
      :release(i) => {
        released = among(popular_weeks + hard_weeks, i)
        if released >= this_week { release(edit db, released, this_week) }
      }
      :disable(doctor) => release_later_weeks(edit db, doctor.name, this_week)
      :next_week => this_week += 1
    }

    payments.retain(it => db.bookings.get(it.popular)?.doctor_id == it.doctor_id)
    for hard in hard_weeks {
      for doctor in Doctor.all {
        paid_for = payments.count(it => it.doctor_id == doctor.name and it.hard == hard)
        expect paid_for <= 1
        expect is_spare(db, doctor.name, hard)
          == (paid_for == 0 and db.bookings.get(hard)?.doctor_id == doctor.name)
      }
    }
  }
}

// Reserves the hard week if it's open, and returns whether the pair was then made.
fn pay(edit db: State, paid: Payment, this_week: Week, is_move: Bool) -> Bool {
  _ = reserve(edit db, paid.doctor_id, paid.hard, this_week) catch _ {}
  if is_move {
    change_hard_week(edit db, paid.doctor_id, paid.popular, paid.hard, this_week) catch _ {
      return false
    }
  } else {
    reserve_popular(edit db, paid.doctor_id, paid.popular, paid.hard, this_week) catch _ {
      return false
    }
  }

  true
}
