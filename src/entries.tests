// These scenes call the server directly, as anyone could.
import server/scenarios { anonymous, kill, start }
import ./cast { hired, lasting, logged, logging, open_salon, records }
import ./main { play }
import ./terms { february, march, terms_of }
import ./people
import ./salon

with scenarios

const an_hour = lasting(60, march(1))

test "an entry is read by its pair and the owner, and by nobody else" {
  play(() => {
    (owner, ann, sam) = open_salon()
    help = logged(ann, sam, an_hour)
    expect help.status is :waiting and help.details.hours == 1
    for reader in [owner, copy ann, copy sam] { expect records(reader, ann, sam) == [copy help] }
    for outsider in [hired("Bea", :apprentice), hired("Tess", :stylist)] {
      expect records(outsider, ann, sam).is_empty()
    }

    expect anonymous().send(Server.entries.of_pair(ann.id, sam.id)) fails e
      and e.kind is :signed_out
  })
}

test "an entry is between an apprentice and a stylist who are both at the salon" {
  play(() => {
    (owner, ann, sam) = open_salon()
    bea = hired("Bea", :apprentice)
    expect ann.client.send(Server.partners.list()).map(it => it.name) == ["Owner", "Sam"]
    expect sam.client.send(Server.partners.list()).map(it => it.name) == ["Ann", "Bea"]

    expect logged(ann, ann, an_hour) fails e and e.message.contains("yourself")
    expect logged(ann, bea, an_hour) fails e and e.message.contains("can't log this with them")
    expect logged(sam, owner, an_hour) fails e and e.message.contains("can't log this with them")
    expect ann.client.send(Server.entries.log(:lesson, sam.id, an_hour)) fails e
      and e.kind is :forbidden
    expect sam.client.send(Server.entries.log(:help, ann.id, an_hour)) fails e
      and e.kind is :forbidden

    owner.client.send(Server.people.set_disabled(sam.id, true))
    expect logged(ann, sam, an_hour) fails e and e.message.contains("may have left")
  })
}

test "an apprentice who qualifies can still be taught, by the stylists they helped" {
  play(() => {
    (owner, ann, sam) = open_salon()
    _ = logged(ann, sam, an_hour)
    owner.client.send(Server.people.set_role(ann.id, :stylist))
    expect logged(sam, ann, an_hour).kind is :lesson
    expect logged(owner, ann, an_hour) fails e and e.message.contains("changed role")
  })
}

test "nothing is logged before there are terms" {
  play(() => {
    (ann, sam) = (hired("Ann", :apprentice), hired("Sam", :stylist))
    expect logged(ann, sam, an_hour) fails e and e.message.contains("set the terms")
  })
}

test "an entry needs a believable length, and a day that has come at the salon" {
  play(() => {
    (owner, ann, sam) = open_salon()
    expect logged(ann, sam, lasting(0, march(1))) fails e and e.message.contains("how long")
    expect logged(ann, sam, lasting(961, march(1))) fails e and e.message.contains("how long")
    expect logged(ann, sam, lasting(60, march(2))) fails e and e.message.contains("hasn't come")

    // At 09:00 UTC on March 1, it's still February in Honolulu.
    moved = terms.Terms { ..terms_of(10.0), time_zone: "Pacific/Honolulu" }
    _ = owner.client.send(Server.salon.change_terms(Edit.of(terms_of(10.0), moved)))
    expect logged(ann, sam, an_hour) fails e and e.message.contains("hasn't come")
    expect logged(ann, sam, lasting(960, february(28))).details.hours == 16
  })
}

test "an entry is saved once, through crashes, lost replies and a restart" {
  set_time_limit(2m)
  play(() => {
    (_, ann, sam) = open_salon()
    same_call = ann.client.with_header("idempotency-key", "first-entry")
    _ = simulate(() => same_call.post_call(logging(ann, sam, an_hour)))
    _ = same_call.send(logging(ann, sam, an_hour))
    kill()
    start([])
    _ = same_call.send(logging(ann, sam, an_hour))
    expect records(sam, ann, sam).size == 1
  })
}
