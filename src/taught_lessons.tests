// A lesson that's been taught isn't handed over while it waits to be confirmed.
import calls
import test_tabs { css }
import server/scenarios { wait }
import ./cast {
  Salon, agreed, agreeing, confirming, hand_over, lasting, logged, offering, on_first_screen,
  open_offer, owes, questioning, records, sam_owes, summary,
}
import ./main { play }
import ./people
import ./terms { february, march }

with scenarios

const ask_ann = "Ann has to confirm or question a lesson from Sam first."

test "nobody can offer lessons while one of the giver's is waiting, even once he has left" {
  play(() => {
    Salon { owner, ann, sam, tess, .. } = sam_owes(2)
    taught = logged(sam, ann, lasting(45, february(28)))
    making = offering(ann, sam, 1, tess)
    for maker in [sam, owner] {
      expect maker.client.send(making) fails e and e.message == ask_ann
    }

    owner.client.send(Server.people.set_disabled(sam.id, true))
    expect owner.client.send(making) fails e and e.message == ask_ann

    ann.client.send(confirming(taught))
    made = owner.client.send(making)
    for asked in [ann, tess] { asked.client.send(agreeing(made)) }
    expect owes(tess, ann) == [february(10)] and owes(sam, ann).is_empty()
    expect summary(ann, ann, sam).taught_ahead == 0
  })
}

test "an offer is out of date until a waiting lesson is questioned, and an agreement to it stands"
    with test_tabs {
  set_time_limit(2m)
  play(() => {
    Salon { owner, ann, sam, tess, .. } = sam_owes(2)
    made = sam.client.send(offering(ann, sam, 1, tess))
    tess.client.send(agreeing(made))
    (anns, takers) = (ann.client.open_tab("/"), tess.client.open_tab("/"))
    expect anns.is_visible("Agree")
    taught = logged(sam, ann, lasting(45, march(1)))

    // This is what a screen that she opened earlier sends.
    expect ann.client.send(agreeing(made)) fails e
      and e.message == "That offer is out of date. {ask_ann}"
    for reader in [owner, sam] {
      expect open_offer(reader, ann, sam)?.why_out_of_date == ask_ann
    }

    wait(5s)
    expect anns.texts(css(".offer .alert, .offer button"))
      == ["This offer is out of date. {ask_ann}", "Decline"]
    expect takers.texts(css(".offer .alert"))
      == ["This offer is out of date. These are no longer the oldest lessons owed."]

    ann.client.send(questioning(taught))
    wait(5s)
    expect on_first_screen(ann)[0].yet_to_agree == [made.apprentice]
    anns.click("Agree")
    expect owes(tess, ann) == [february(1)] and owes(sam, ann) == [february(10)]
  })
}

test "waiting help doesn't stop a handover, and nor does another pair's waiting lesson" {
  play(() => {
    Salon { ann, bea, sam, tess, .. } = sam_owes(2)
    _ = logged(ann, sam, lasting(180, march(1)))
    _ = logged(sam, bea, lasting(45, march(1)))
    _ = logged(tess, ann, lasting(45, march(1)))
    hand_over(ann, sam, 2, tess)
    expect owes(tess, ann) == [february(1), february(10)]
  })
}

test "a lesson that's logged or confirmed after a handover settles none that was handed over" {
  play(() => {
    Salon { ann, sam, tess, .. } = sam_owes(2)
    doubted = logged(sam, ann, lasting(45, february(27)))
    ann.client.send(questioning(doubted))
    hand_over(ann, sam, 2, tess)
    ann.client.send(confirming(records(ann, ann, sam)[0]))
    agreed(sam, ann, lasting(45, february(28)))
    expect owes(tess, ann).size == 2 and summary(ann, ann, sam).taught_ahead == 2
  })
}
