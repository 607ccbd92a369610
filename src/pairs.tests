import calls { Edit }
import server/scenarios { wait }
import ./cast { Actor, agreed, changing, confirming, hired, lasting, open_salon, records }
import ./main { play }
import ./terms { february, march, terms_of }
import ./salon

with scenarios

fn summary(reader: Actor, apprentice: Actor, stylist: Actor) -> Summary {
  reader.client.send(Server.pairs.one(apprentice.id, stylist.id)).summary
}

test "minutes and lessons stay with one stylist, and out of another's sight" {
  play(() => {
    (_, ann, sam) = open_salon()
    tess = hired("Tess", :stylist)
    agreed(ann, sam, lasting(900, february(1)))
    agreed(ann, tess, lasting(400, february(2)))
    agreed(tess, ann, lasting(30, february(3)))

    (with_sam, with_tess) = (summary(ann, ann, sam), summary(ann, ann, tess))
    expect (with_sam.owed.size, with_sam.leftover, with_sam.taught) == (1, 300, 0)
    expect (with_tess.owed.size, with_tess.leftover, with_tess.taught_ahead) == (0, 400, 1)
    expect summary(tess, ann, sam) fails e and e.kind is :not_found
  })
}

test "a new rate applies from its day on, and leaves what's been logged alone" {
  play(() => {
    (owner, ann, sam) = open_salon()
    wait(24h)
    agreed(ann, sam, lasting(600, march(2)))
    _ = owner.client.send(Server.salon.change_terms(Edit.of(terms_of(10.0), terms_of(15.0))))

    _ = ann.client.send(changing(records(ann, ann, sam)[0], lasting(600, march(2), "Towels")))
    sam.client.send(confirming(records(sam, ann, sam)[0]))
    agreed(ann, sam, lasting(600, march(1)))
    agreed(ann, sam, lasting(600, march(2)))

    after = summary(ann, ann, sam)
    expect after.owed.map(it => it.since) == [march(1), march(2)]
    expect (after.leftover, after.rate) == (600, 900)
  })
}
