import calls { Edit, Seen }
import server/access_test { Customer }
import server/scenarios { TestClient, anonymous }
import server/two_worlds
import ./account { joined, signed_in }
import ./by_call { asked, case_with, confirmation_call, shown }
import ./case_file { FixWording }
import ./cases
import ./diagnosis { Reply }
import ./guides
import ./knowledge { GuideDetails }
import ./lamp { four_check_lamp }
import ./main { play }
import ./messages
import ./people { invited }
import ./publishing
import ./sample

// This fails if a user can see or change what's another's, or use what's only for staff. It finds
// each export by itself. What the app is meant to share is listed here.
test "each route keeps users apart" with scenarios {
  set_time_limit(5m)
  access_test.run(play, set_up_users, [
    :shared("/_calls/account/join"),
    :shared("/_calls/reset/*"),
    :shared_reply("POST /_calls/cases/machines"),
    :shared_input("POST /_calls/cases/start", "guide_id"),  // A published guide is for everyone.
  ])
}

// The test above lets a `:shared` route send anything. This one plays a scene twice, changing only
// a secret, and fails if any route then sends an outsider something different.
test "only staff can tell what a member's email address is" with scenarios {
  set_time_limit(5m)
  two_worlds.run(play, worlds => {
    (admin, (bo, _)) = (signed_in("admin"), invited("bo"))
    _ = worlds.secretly_either(
      owner: admin,
      outsiders: [bo, anonymous()],
      () => admin.post_call(Server.people.invite("Ann", "ann@example.com", :customer)),
      () => admin.post_call(Server.people.invite("Ann", "amy@example.com", :customer)),
    )
  })
}

// This shows `two_worlds` what an outsider's calls look like.
fn work_through_a_case(outsider: TestClient, guide_id: Str) {
  id = case_with(outsider, guide_id, [:no])
  by_call.correct(outsider, id, 0, :yes)
  suspect = copy shown(outsider, id).suspects[0]
  fix = FixWording { fault_id: suspect.fault_id, words: suspect.fix }
  outsider.send(Server.cases.report_fix(id, Seen.of(fix), false))
}

test "another customer can't tell what Ann answered, corrected or wrote" with scenarios {
  set_time_limit(5m)
  two_worlds.run(play, worlds => {
    (guide_id, ann, bo) = (published_sample(signed_in("admin")), joined("ann"), invited("bo").0)
    id = case_with(ann, guide_id, [])
    work_through_a_case(bo, guide_id)
    seen = Seen.of(asked(ann, id))
    _ = worlds.secretly_either(
      owner: ann,
      outsiders: [bo, anonymous()],
      () => {
        ann.send(Server.cases.reply(id, seen, :yes))
        ann.post_call(Server.messages.send_to_desk(id, "I spilled tea on it."))
      },
      () => {
        ann.send(Server.cases.reply(id, seen, :no))
        by_call.correct(ann, id, 0, :declined)
        ann.post_call(Server.messages.send_to_desk(id, "I dropped it."))
      },
    )
  })
}

test "another customer can't tell that Ann has a case, whether it's open or closed" with scenarios {
  set_time_limit(5m)
  two_worlds.run(play, worlds => {
    (guide, ann, bo) = (four_check_lamp(), joined("ann"), joined("bo"))
    work_through_a_case(bo, guide.id)
    _ = worlds.secretly(owner: ann, outsiders: [bo, anonymous()], () => {
      ann.send(Server.cases.close(case_with(ann, guide.id, [:no])))
      ann.post_call(Server.cases.start(guide.id))
    })
  })
}

// A new case is meant to learn from the confirmation, so this guide takes no more.
test "another customer can't tell which fault Ann's case was confirmed as" with scenarios {
  set_time_limit(5m)
  two_worlds.run(play, worlds => {
    (guide, ann, bo) = (four_check_lamp(), joined("ann"), joined("bo"))
    id = case_with(ann, guide.id, [])
    work_through_a_case(bo, guide.id)
    guide.tom.send(Server.publishing.set_published(guide.id, false))
    _ = worlds.secretly_either(
      owner: ann,
      outsiders: [bo, anonymous()],
      () => guide.tom.post_call(confirmation_call(guide, id, "Dead bulb")),
      () => guide.tom.post_call(confirmation_call(guide, id, "Blown fuse")),
    )
  })
}

// List what a lower role may use after `except`, so that a route that's added later is refused too.
const only_for_admins = """
  /_calls/people/* except /_calls/people/list /_calls/people/invite /_calls/people/withdraw
  /_calls/people/set_disabled
  """

// This is called for each of two users, on one server. If the test can't make an export work, it
// prints a line to add here, and a release waits for that.
fn set_up_users(name: Str) -> Customer {
  (user, signed_out, admin) = (joined(name), joined("old-{name}"), signed_in("admin"))
  expect signed_out.post("/_calls/sign_out", "").status() == 204
  ((clerk, _), (leaver, leaver_id)) =
    (invited("clerk-{name}", :technician), invited("left-{name}", :technician))
  case_id = case_with(user, published_sample(admin), [:no])
  for answer in [Reply.yes, :declined, :no] { by_call.correct(user, case_id, 0, answer) }
  suspect = copy shown(user, case_id).suspects[0]
  fix = FixWording { fault_id: suspect.fault_id, words: suspect.fix }
  for has_worked in [false, true] {
    user.send(Server.cases.report_fix(case_id, Seen.of(fix), has_worked))
  }

  user.send(Server.cases.report_relapse(case_id, fix))
  user.send(Server.messages.send_to_desk(case_id, "This is {name}'s printer."))
  Customer {
    people: [user],
    staff: [copy admin, copy clerk],  // They may see every user's data.
    staff_only: [
      "/_calls/people/*", "/_calls/guides/*", "/_calls/faults/*", "/_calls/checks/*",
      "/_calls/publishing/*", "/_calls/sample/*", "/_calls/desk/*", "/_calls/queue/*",
      "/_calls/messages/send_to_customer", "/_calls/picks/*",
    ],
    refused: [(signed_out, "/_calls/account/my_name"), (clerk, only_for_admins)],
    leavers: [(leaver, admin.new_call(Server.people.set_disabled(leaver_id, true)))],
  }
}

// The test's own calls may spoil a guide, so each set-up publishes a new one, with a new name.
fn published_sample(admin: TestClient) -> Text {
  id = admin.send(Server.sample.add())
  details = admin.send(Server.guides.one(id)).details
  machine = "Printer {admin.send(Server.guides.list()).size}"
  _ = admin.send(Server.guides.update(id, Edit.of(details, GuideDetails { ..details, machine })))
  admin.send(Server.publishing.set_published(id, true))
  id
}
