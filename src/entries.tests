// These scenes call the server directly, as anyone could.
import tasks
import server/scenarios { anonymous, kill, start, wait }
import ./cast {
  agreed, changing, confirming, confirming_all, deleting, hired, lasting, logged, logging,
  open_salon, questioning, records, set_terms,
}
import ./main { play }
import ./terms { february, march, march_of, terms_of }
import ./pairs
import ./people

with scenarios

const an_hour = lasting(60, march(1))

test "an entry is read by its pair and the owner, and by nobody else" {
  play(() => {
    (owner, ann, sam) = open_salon()
    help = logged(ann, sam, an_hour)
    expect help.status is :waiting and help.details.hours == 1
    for reader in [owner, copy ann, copy sam] { expect records(reader, ann, sam) == [copy help] }
    for outsider in [hired("Bea", :apprentice), hired("Tess", :stylist)] {
      expect records(outsider, ann, sam).is_empty()
    }

    expect anonymous().send(Server.entries.of_pair(ann.id, sam.id)) fails e
      and e.kind is :signed_out
  })
}

fn offered_to(author: cast.Actor) -> List<Text> {
  (author.client.send(Server.partners.choices())?.partners else []).map(it => it.name)
}

test "an entry is between an apprentice and a stylist who are both at the salon" {
  play(() => {
    (owner, ann, sam) = open_salon()
    bea = hired("Bea", :apprentice)
    expect offered_to(ann) == ["Owner", "Sam"]
    expect offered_to(sam) == ["Ann", "Bea"]

    expect logged(ann, ann, an_hour) fails e and e.message.contains("yourself")
    expect logged(ann, bea, an_hour) fails e and e.message.contains("can't log this with them")
    expect logged(sam, owner, an_hour) fails e and e.message.contains("can't log this with them")
    expect ann.client.send(Server.entries.log(:lesson, an_hour, sam.id)) fails e
      and e.kind is :forbidden
    expect sam.client.send(Server.entries.log(:help, an_hour, ann.id)) fails e
      and e.kind is :forbidden

    owner.client.send(Server.people.set_disabled(sam.id, true))
    expect logged(ann, sam, an_hour) fails e and e.message.contains("may have left")
  })
}

test "an apprentice who qualifies can still be taught, by the stylists they helped" {
  play(() => {
    (owner, ann, sam) = open_salon()
    _ = logged(ann, sam, an_hour)
    owner.client.send(Server.people.set_role(ann.id, :stylist))
    expect logged(sam, ann, an_hour).kind is :lesson
    expect logged(owner, ann, an_hour) fails e and e.message.contains("changed role")
  })
}

test "what someone logged before they left can still be confirmed" {
  play(() => {
    (owner, ann, sam) = open_salon()
    (leaver, other) = if each(true, false) { (copy ann, copy sam) } else { (copy sam, copy ann) }
    record = logged(leaver, other, an_hour)
    owner.client.send(Server.people.set_disabled(leaver.id, true))
    expect leaver.client.send(deleting(record)) fails e and e.kind is :signed_out
    other.client.send(confirming(record))
    expect records(other, ann, sam).map(it => it.status) == [:confirmed]
  })
}

test "nothing is logged before there are terms" {
  play(() => {
    (ann, sam) = (hired("Ann", :apprentice), hired("Sam", :stylist))
    expect logged(ann, sam, an_hour) fails e and e.message.contains("set the terms")
  })
}

test "an entry needs a believable length, and a day that has come at the salon" {
  play(() => {
    (owner, ann, sam) = open_salon()
    expect logged(ann, sam, lasting(0, march(1))) fails e and e.message.contains("how long")
    expect logged(ann, sam, lasting(961, march(1))) fails e and e.message.contains("how long")
    expect logged(ann, sam, lasting(60, march(2))) fails e and e.message.contains("hasn't come")

    // At 09:00 UTC on March 1, it's still February in Honolulu.
    set_terms(owner, terms_of(10.0, zone: "Pacific/Honolulu"))
    expect logged(ann, sam, an_hour) fails e and e.message.contains("hasn't come")
    expect logged(ann, sam, lasting(960, february(28))).details.hours == 16
  })
}

test "help or a lesson can be logged for 364 days ago, but not for a year ago" {
  play(() => {
    (_, ann, sam) = open_salon()
    (author, partner) = if each(true, false) { (copy ann, copy sam) } else { (copy sam, copy ann) }
    accepted = logged(author, partner, lasting(60, march_of(2026, 2)))
    for year in [2026, 27] {
      expect logged(author, partner, lasting(60, march_of(year, 1))) fails e
        and e.message.contains("Check the year")
    }

    expect records(ann, ann, sam) == [accepted]
  })
}

test "the 364 days are counted from the date at the salon" {
  play(() => {
    (owner, ann, sam) = open_salon()

    // At 09:00 UTC on March 1, it's still February in Honolulu.
    set_terms(owner, terms_of(10.0, zone: "Pacific/Honolulu"))
    a_year_ago = lasting(60, march_of(2026, 1))
    expect logged(ann, sam, a_year_ago).details.day == a_year_ago.day
    wait(1h)
    expect logged(ann, sam, a_year_ago) fails e and e.message.contains("Check the year")
  })
}

test "an entry that's refused a move to the wrong year stays as it was, and confirmed" {
  play(() => {
    (_, ann, sam) = open_salon()
    agreed(ann, sam, an_hour)
    record = copy records(ann, ann, sam)[0]
    expect ann.client.send(changing(record, lasting(60, march_of(2026, 1)))) fails e
      and e.message.contains("Check the year")
    expect records(ann, ann, sam) == [copy record] and record.status is :confirmed
  })
}

test "an entry that has grown old can be questioned, edited, confirmed and deleted, but not moved" {
  play(() => {
    (_, ann, sam) = open_salon()
    day = march_of(2026, 2)
    record = logged(ann, sam, lasting(540, day))
    wait(24h * 19)
    sam.client.send(questioning(record, reason: "Wasn't it longer?"))
    _ = ann.client.send(changing(record, lasting(600, day)))
    sam.client.send(confirming(records(sam, ann, sam)[0]))
    expect ann.client.send(Server.pairs.one(ann.id, sam.id)).summary.owed.map(it => it.since)
      == [day]

    confirmed = copy records(ann, ann, sam)[0]
    expect ann.client.send(changing(confirmed, lasting(600, march_of(2026, 3)))) fails e
      and e.message.contains("Check the year")
    ann.client.send(deleting(confirmed))
    expect records(ann, ann, sam).is_empty()
  })
}

test "an entry is saved once, through crashes, lost replies and a restart" {
  set_time_limit(2m)
  play(() => {
    (_, ann, sam) = open_salon()
    same_call = ann.client.with_header("idempotency-key", "first-entry")
    _ = simulate(() => same_call.post_call(logging(ann, sam, an_hour)))
    _ = same_call.send(logging(ann, sam, an_hour))
    kill()
    start([])
    _ = same_call.send(logging(ann, sam, an_hour))
    expect records(sam, ann, sam).size == 1
  })
}

test "only the other person confirms or questions, and only the author edits or deletes" {
  play(() => {
    (owner, ann, sam) = open_salon()
    tess = hired("Tess", :stylist)
    (author, reviewer) = if each(true, false) { (copy ann, copy sam) } else { (copy sam, copy ann) }
    record = logged(author, reviewer, an_hour)
    editing = changing(record, lasting(5, march(1)))

    for call in [confirming(record), confirming_all([copy record]), questioning(record)] {
      expect author.client.send(call) fails e and e.message.contains("Only the other person")
      expect owner.client.send(call) fails e and e.kind is :forbidden
      expect tess.client.send(call) fails e and e.kind is :not_found
    }

    for other in [copy reviewer, owner] {
      expect other.client.send(deleting(record)) fails e
        and e.message.contains("Only the person who")
      expect other.client.send(editing) fails e and e.kind is :forbidden
    }

    expect tess.client.send(deleting(record)) fails e and e.kind is :not_found
    expect tess.client.send(editing) fails e and e.kind is :not_found
    expect records(ann, ann, sam) == [copy record]

    author.client.send(deleting(record))
    expect reviewer.client.send(confirming(record)) fails e and e.message.contains("deleted")
  })
}

test "any edit removes a confirmation, but saving an entry as it was doesn't" {
  play(() => {
    (_, ann, sam) = open_salon()
    agreed(ann, sam, an_hour)
    record = copy records(ann, ann, sam)[0]
    _ = ann.client.send(changing(record, an_hour))
    expect records(ann, ann, sam)[0].status is :confirmed

    edited = each(lasting(61, march(1)), lasting(60, february(28)), lasting(60, march(1), "Towels"))
    _ = ann.client.send(changing(record, edited))
    expect records(ann, ann, sam)[0].status is :waiting
  })
}

test "a question can end in a confirmation, which can't be taken back" {
  play(() => {
    (_, ann, sam) = open_salon()
    sam.client.send(questioning(logged(ann, sam, an_hour)))
    expect records(ann, ann, sam)[0].status == :questioned("Was it?")
    sam.client.send(confirming(records(sam, ann, sam)[0]))
    taking_back = questioning(records(sam, ann, sam)[0], reason: "No, it wasn't.")
    expect sam.client.send(taking_back) fails e and e.message.contains("confirmed that already")
  })
}

test "none of a batch is confirmed if one has changed since it was seen" {
  play(() => {
    (_, ann, sam) = open_salon()
    seen: List<Record> = [logged(ann, sam, an_hour), logged(ann, sam, an_hour)]
    _ = ann.client.send(changing(seen[1], lasting(600, march(1))))
    expect sam.client.send(confirming_all(seen)) fails e and e.code == "changed_elsewhere"
    expect sam.client.send(confirming(seen[1])) fails e and e.code == "changed_elsewhere"
    expect ann.client.send(deleting(seen[1])) fails e and e.code == "changed_elsewhere"
    expect sam.client.send(questioning(seen[1])) fails e and e.code == "changed_elsewhere"
    expect ann.client.send(changing(seen[1], lasting(5, march(1)))) fails e
      and e.code == "changed_elsewhere"
    expect records(sam, ann, sam).count(it => it.status is :waiting) == 2
  })
}

test "if an edit and a confirmation race, the edited entry ends up unconfirmed" {
  set_time_limit(2m)
  play(() => {
    (_, ann, sam) = open_salon()
    record = logged(ann, sam, an_hour)
    _ = simulate(only: [], () => tasks.map_index(2, i => {
      if i == 0 { return sam.client.post_call(confirming(record)) }
      ann.client.post_call(changing(record, lasting(600, march(1))))
    }))

    after = copy records(sam, ann, sam)[0]
    expect after.details.hours == 10 and after.status is :waiting
  })
}
