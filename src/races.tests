// Two people act at the same moment. Whichever of them is second has to be refused.
import calls { Edit, ExportCall, Seen }
import tasks
import server/scenarios { TestClient, wait }
import ./cover
import ./helpers {
  answering, booking, calling, changing_day, disabling, doctor, first_day_of, held_weeks,
  history_lines, invited, manager, marking_missed, post_season, post_weeks, releasing_week, reserve,
  reserve_pair, signed_in, spend,
}
import ./main { play }
import ./people
import ./posting { Marking }
import ./season { december, july, march, march_hard, march_week, march_weeks, october, skip_to }

with scenarios

// Returns whether the doctor's call was the one that succeeded. The other gets a refusal, and not
// the 500 that a broken rule would bring.
fn doctor_wins<T: Owned>(
  mo: TestClient,
  managers_call: ExportCall<T>,
  ann: TestClient,
  doctors_call: ExportCall<()>,
) -> Bool {
  statuses = simulate(only: [], () => {
    tasks.map_index(2, i => if i == 0 {
      mo.post_call(managers_call).status()
    } else {
      ann.post_call(doctors_call).status()
    })
  })

  expect statuses.count(status => status == 200) == 1 and statuses.all(status => status < 500)
  statuses[1] == 200
}

test "a doctor either reserves a week or is made a manager" {
  play(() => {
    (mo, (ann, ann_id)) = (post_season(), invited("Ann", :doctor))
    is_hers = doctor_wins(mo, Server.people.set_role(ann_id, :manager), ann, reserve(october))
    expect held_weeks() == if is_hers { [october] } else { [] }
  })
}

test "a doctor either reserves a pair or is disabled" {
  play(() => {
    (mo, (ann, ann_id)) = (post_season(), invited("Ann", :doctor))
    is_hers = doctor_wins(mo, disabling(ann_id), ann, reserve_pair(july, december))
    expect held_weeks() == if is_hers { [july, december] } else { [] }
  })
}

test "a hard week is either spent or released" {
  play(() => {
    (mo, ann) = (post_season(), doctor("Ann"))
    ann.send(reserve(december))
    is_hers = doctor_wins(mo, releasing_week(december), ann, spend(july, december))
    expect held_weeks() == if is_hers { [july, december] } else { [] }
  })
}

test "a hard week that has ended is either spent or marked as missed" {
  play(() => {
    _ = post_season()
    doctor("Ann").send(reserve(march_hard))
    skip_to(march(22))
    is_hers =
      doctor_wins(manager(), marking_missed(march_hard), signed_in("Ann"), spend(july, march_hard))
    expect held_weeks() == if is_hers { [july] } else { [] }
  })
}

const plain = Marking { kind: :ordinary, note: "" }

test "a week is either reserved or withdrawn" {
  play(() => {
    (mo, ann) = (post_season(), doctor("Ann"))
    withdrawing = Server.posting.withdraw(october, Seen.of(plain))
    is_hers = doctor_wins(mo, withdrawing, ann, reserve(october))
    expect held_weeks() == if is_hers { [october] } else { [] }
  })
}

test "a week is either reserved as ordinary or marked as popular" {
  play(() => {
    (mo, ann) = (post_season(), doctor("Ann"))
    marking = Server.posting.update(october, Edit.of(plain, Marking { ..plain, kind: :popular }))
    is_hers = doctor_wins(mo, marking, ann, reserve(october))
    expect held_weeks() == if is_hers { [october] } else { [] }
  })
}

test "a week goes either to the doctor who answers or to the one who is booked" {
  play(() => {
    (mo, bo, _) = (post_weeks(march_weeks([1]), :ordinary), doctor("Bo"), doctor("Cy"))
    mo.send(calling(1))
    is_his = doctor_wins(mo, booking("Cy", 3), bo, answering(4))
    expect history_lines()
      == if is_his {
        ["Bo (bo@example.com) | Answered a call | 1–7 Mar 2027, from Thursday 4 March 2027"]
      } else {
        ["Cy (cy@example.com) | Booked by a manager | 1–7 Mar 2027, from Wednesday 3 March 2027"]
      }
  })
}

test "a call is either answered or cancelled" {
  play(() => {
    (mo, bo) = (post_weeks(march_weeks([8]), :popular), doctor("Bo"))
    mo.send(calling(8))
    is_his = doctor_wins(mo, Server.cover.cancel(march_week(8)), bo, answering(8))
    expect held_weeks() == if is_his { [march_week(8)] } else { [] }
  })
}

test "a doctor either answers a call or is disabled" {
  play(() => {
    (mo, (bo, bo_id)) = (post_weeks(march_weeks([8]), :ordinary), invited("Bo", :doctor))
    mo.send(calling(8))
    is_his = doctor_wins(mo, disabling(bo_id), bo, answering(8))
    expect held_weeks() == if is_his { [march_week(8)] } else { [] }
  })
}

test "a stand-in's hard week is either spent or moved past Thursday" {
  play(() => {
    (_, mo, bo) = (post_weeks([july]), post_weeks(march_weeks([8]), :hard), doctor("Bo"))
    mo.send(booking("Bo", 11))
    is_spent = doctor_wins(mo, changing_day("Bo", 11, 12), bo, spend(july, march_week(8)))
    expect held_weeks().has(july) == is_spent and first_day_of(8) == if is_spent { 11 } else { 12 }
  })
}

test "of two managers who change a first day at once, exactly one does" {
  play(() => {
    (mo, (max, _), _) =
      (post_weeks(march_weeks([8]), :ordinary), invited("Max", :manager), doctor("Bo"))
    mo.send(booking("Bo", 9))
    (managers, changes) = ([mo, max], [10, 11].map(day => changing_day("Bo", 9, day)))
    statuses =
      simulate(only: [], () => tasks.map_index(2, i => managers[i].post_call(changes[i]).status()))
    expect statuses.count(status => status == 200) == 1 and statuses.all(status => status < 500)
    expect history_lines().size == 2 and first_day_of(8) == if statuses[0] == 200 { 10 } else { 11 }
  })
}
