import calls { Edit }
import server/access_test { Customer }
import server/scenarios { anonymous }
import server/two_worlds
import ./cast {
  Actor, agreed, agreeing, changing, confirming, confirming_all, declining, deleting, hand_over,
  hired, invited, lasting, logged, logging, offering, open_salon, questioning, records, signed_in,
  withdrawing,
}
import ./main { play }
import ./offers
import ./people
import ./terms { february, terms_of }
import ./shown
import ./entries
import ./salon
import ./pairs

// This fails if someone can see or change what's another's, or use what's only for owners. It finds
// each export by itself.
test "each route keeps users apart" with scenarios {
  set_time_limit(5m)
  access_test.run(play_with_terms, set_up_users, [
    :shared("/_calls/reset/*"),
    :shared("/_calls/salon/history"),
    :shared("/_calls/partners/choices"),  // Colleagues know each other's names.
    :shared("/_calls/offers/takers"),
    :shared("/_calls/waiting/overdue"),
    // Any apprentice can pair up with any stylist, whose name is then on their screens. The last
    // tests in this file check that these give away nothing about a pair that they aren't in.
    :shared_input("/_calls/entries/log", "partner_id"),
    :shared_input("/_calls/pairs/set_wish", "stylist_id"),
    :shared_input("/_calls/offers/make", "taker_id"),
    :shared_reply("/_calls/home/overview /_calls/pairs/one"),
  ])
}

// The test above lets a `:shared` route send anything. This one plays a scene twice, changing only
// a secret, and fails if any route then sends an outsider something different.
test "only the owner can tell what a member's email address is" with scenarios {
  set_time_limit(5m)
  two_worlds.run(play, worlds => {
    (owner, ann, sam) = open_salon()
    _ = worlds.secretly_either(
      owner: owner.client,
      outsiders: [ann.client, sam.client, anonymous()],
      () => owner.client.post_call(Server.people.invite("Amy", "ames@example.com", :apprentice)),
      () => owner.client.post_call(Server.people.invite("Amy", "amy@example.com", :apprentice)),
    )
  })
}

test "another pair can't tell what an entry says, or that it earned a lesson that isn't overdue"
    with scenarios {
  set_time_limit(5m)
  two_worlds.run(play, worlds => {
    (_, ann, sam) = open_salon()
    (bea, tess) = (hired("Bea", :apprentice), hired("Tess", :stylist))
    _ = worlds.secretly_either(
      owner: ann.client,
      outsiders: [bea.client, tess.client, anonymous()],
      () => ann.client.post_call(logging(ann, sam, lasting(700, february(25), "Towels"))),
      () => ann.client.post_call(logging(ann, sam, lasting(20, february(26), "Sweeping"))),
    )

    secret = copy records(sam, ann, sam)[0]
    guess = shown.Record { ..secret, details: lasting(20, february(26), "Sweeping") }
    for outsider in [copy bea, copy tess] {
      _ = outsider.client.post_call(confirming(guess))
      _ = outsider.client.post_call(confirming_all([copy guess]))
      _ = outsider.client.post_call(changing(guess, guess.details))
      _ = outsider.client.post_call(questioning(guess))
      _ = outsider.client.post_call(deleting(guess))
    }

    sam.client.send(confirming(secret))
    agreed(bea, tess, lasting(30, february(26)))
    _ = logged(tess, ann, lasting(30, february(26)))
    for outsider in [bea, tess] { pry(outsider, ann, sam) }
  })
}

test "nobody outside a pair can tell that its help is held up" with scenarios {
  set_time_limit(5m)
  two_worlds.run(play, worlds => {
    (_, ann, sam) = open_salon()
    (bea, tess) = (hired("Bea", :apprentice), hired("Tess", :stylist))

    // Each outsider has a row of their own, with one of the pair.
    _ = (logged(ann, tess, lasting(30, february(2))), logged(bea, sam, lasting(30, february(2))))
    _ = worlds.secretly(
      owner: ann.client,
      outsiders: [bea.client, tess.client, anonymous()],
      () => ann.client.post_call(logging(ann, sam, lasting(700, february(1)))),
    )

    for (outsider, partner) in [(copy bea, copy sam), (copy tess, copy ann)] {
      own = logged(outsider, partner, lasting(30, february(3)))
      _ = outsider.client.post_call(changing(own, own.details))
      pry(outsider, ann, sam)
    }
  })
}

test "nobody outside a pair can tell what its apprentice would like to learn" with scenarios {
  set_time_limit(5m)
  two_worlds.run(play, worlds => {
    (_, ann, sam) = open_salon()
    (bea, tess) = (hired("Bea", :apprentice), hired("Tess", :stylist))

    // The pair is on the shared board, and each outsider has a log with one of them.
    agreed(ann, sam, lasting(600, february(1)))
    agreed(ann, tess, lasting(30, february(1)))
    agreed(bea, sam, lasting(30, february(1)))
    _ = worlds.secretly(
      owner: ann.client,
      outsiders: [bea.client, tess.client, anonymous()],
      () => ann.client.post_call(Server.pairs.set_wish(sam.id, Edit.of("", "Curls"))),
    )

    for (outsider, partner) in [(copy bea, copy sam), (copy tess, copy ann)] {
      for insider in [copy ann, copy sam] {
        _ = outsider.client.post_call(Server.pairs.set_wish(insider.id, Edit.of("Curls", "Waves")))
      }

      own = logged(outsider, partner, lasting(30, february(2)))
      for record in [own, copy records(ann, ann, sam)[0]] {
        _ = outsider.client.post_call(changing(record, record.details))
        _ = outsider.client.post_call(deleting(record))
      }

      pry(outsider, ann, sam)
    }
  })
}

test "a handover shows neither stylist the other's entries, hours or wishes" with scenarios {
  set_time_limit(5m)
  is_givers = each(true, false)
  two_worlds.run(play, worlds => {
    (_, ann, sam) = open_salon()
    tess = hired("Tess", :stylist)
    (insider, outsider) = if is_givers { (copy sam, copy tess) } else { (copy tess, copy sam) }

    _ = worlds.secretly_either(
      owner: ann.client,
      outsiders: [copy outsider.client],
      () => keep_a_secret(ann, insider, 960, "Curls"),
      () => keep_a_secret(ann, insider, 10, "Waves"),
    )

    agreed(ann, sam, lasting(600, february(10)))
    hand_over(ann, sam, 1, tess)
    own = logged(outsider, ann, lasting(30, february(2)))
    _ = outsider.client.post_call(changing(own, own.details))
    pry(outsider, ann, insider)
  })
}

// Long help earns a lesson, which is then taught. So the secret changes which lesson is handed
// over.
fn keep_a_secret(apprentice: Actor, stylist: Actor, minutes: Int, words: Text) -> scenarios.Reply {
  agreed(apprentice, stylist, lasting(minutes, february(1), words))
  if minutes >= 600 { agreed(stylist, apprentice, lasting(45, february(2), words)) }
  apprentice.client.post_call(Server.pairs.set_wish(stylist.id, Edit.of("", words)))
}

test "a taker can't tell a waiting lesson from another reason that an offer is out of date"
    with scenarios {
  set_time_limit(5m)
  two_worlds.run(play, worlds => {
    (_, ann, sam) = open_salon()
    tess = hired("Tess", :stylist)

    // This lesson isn't overdue, so the shared board has nothing to show in either world.
    agreed(ann, sam, lasting(600, february(25)))
    made = sam.client.send(offering(ann, sam, 1, tess))
    _ = worlds.secretly_either(
      owner: ann.client,
      outsiders: [copy tess.client],
      () => sam.client.post_call(logging(sam, ann, lasting(45, february(26)))),
      () => ann.client.post_call(changing(records(ann, ann, sam)[0], lasting(60, february(25)))),
    )

    _ = tess.client.post_call(agreeing(made))
    own = logged(tess, ann, lasting(30, february(2)))
    _ = tess.client.post_call(changing(own, own.details))
    pry(tess, ann, sam)
  })
}

test "nobody else can tell that lessons have been offered" with scenarios {
  set_time_limit(5m)
  two_worlds.run(play, worlds => {
    (owner, ann, sam) = open_salon()
    uma = hired("Uma", :stylist)
    agreed(ann, sam, lasting(600, february(1)))
    agreed(ann, uma, lasting(30, february(1)))
    _ = worlds.secretly(
      owner: sam.client,
      outsiders: [copy uma.client, anonymous()],
      () => sam.client.post_call(offering(ann, sam, 1, owner)),
    )

    own = logged(uma, ann, lasting(30, february(2)))
    _ = uma.client.post_call(changing(own, own.details))
    _ = uma.client.post_call(offering(ann, sam, 1, uma))
    pry(uma, ann, sam)
  })
}

// Asks each query about a pair, since there are too many people for two_worlds to try every two.
fn pry(outsider: Actor, apprentice: Actor, stylist: Actor) {
  _ = outsider.client.post_call(Server.entries.of_pair(apprentice.id, stylist.id))
  _ = outsider.client.post_call(Server.pairs.one(apprentice.id, stylist.id))
  _ = outsider.client.post_call(Server.offers.of_pair(apprentice.id, stylist.id))
  _ = outsider.client.post_call(Server.offers.takers(apprentice.id, stylist.id))
}

fn play_with_terms(scene: fn()) {
  play(() => {
    signed_in("owner").send(Server.salon.set_first_terms(terms_of(10.0)))
    scene()
  })
}

// This is called for each of two pairs, on one server.
fn set_up_users(name: Str) -> Customer {
  owner = signed_in("owner")
  (apprentice, stylist) = (hired(name, :apprentice), hired("with-{name}", :stylist))
  use_every_mutation(apprentice, stylist, name)
  taker = hired("after-{name}", :stylist)
  (leaver, (signed_out, _)) = (hired("left-{name}", :stylist), invited("old-{name}"))
  _ = logged(apprentice, leaver, lasting(60, february(1), name))
  _ = (records(stylist, apprentice, stylist), records(leaver, apprentice, leaver))
  expect signed_out.post("/_calls/sign_out", "").status() == 204
  use_offers(apprentice, stylist, taker)
  Customer {
    people: [apprentice.client, stylist.client, taker.client],
    staff: [copy owner],
    staff_only: [
      "/_calls/people/*",
      "/_calls/salon/* except /_calls/salon/history",
      "/_calls/waiting/longest_first",
    ],
    refused: [(signed_out, "/_calls/account/me")],
    leavers: [(leaver.client, owner.new_call(Server.people.set_disabled(leaver.id, true)))],
  }
}

// The test learns from these calls how to make its own.
fn use_every_mutation(apprentice: Actor, stylist: Actor, name: Str) {
  details = shown.Details { ..lasting(30, february(1), "towels-{name}"), hours: 1 }
  agreed(stylist, apprentice, details)
  agreed(apprentice, stylist, details)
  stylist.client.send(confirming_all([logged(apprentice, stylist, details)]))
  _ = apprentice.client.send(changing(logged(apprentice, stylist, details), details))
  stylist.client.send(questioning(logged(apprentice, stylist, details), reason: "doubt-{name}"))
  apprentice.client.send(deleting(logged(apprentice, stylist, details)))
}

fn use_offers(apprentice: Actor, stylist: Actor, taker: Actor) {
  for day in 2..6 { agreed(apprentice, stylist, lasting(900, february(day))) }
  hand_over(apprentice, stylist, 1, taker)
  making = offering(apprentice, stylist, 1, taker)
  taker.client.send(declining(stylist.client.send(making)))
  stylist.client.send(withdrawing(stylist.client.send(making)))
  _ = stylist.client.send(making)
}
