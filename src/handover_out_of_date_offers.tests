// When an offer is out of date, or can't be made, because its lessons or its people have changed or
// a lesson is waiting to be confirmed.
import test_tabs { css }
import server/scenarios { wait }
import ./cast {
  Salon, agreed, agreeing, changing, confirming, declining, full_salon, hand_over, lasting, logged,
  offering, on_first_screen, open_offer, owes, questioning, records, sam_owes, summary, withdrawing,
}
import ./main { play }
import ./people
import ./terms { february, march }

with scenarios

test "an offer that's out of date can't be agreed to, and has to end before another is made" {
  play(() => {
    Salon { ann, sam, tess, uma, .. } = sam_owes(3)
    made = sam.client.send(offering(ann, sam, 2, tess))
    ann.client.send(agreeing(made))
    agreed(sam, ann, lasting(45, march(1)))
    open = copy on_first_screen(tess)[0]
    expect open.why_out_of_date is not none and not open.may_agree and open.may_decline
    expect tess.client.send(agreeing(made)) fails e and e.message.contains("out of date")
    expect owes(sam, ann) == [february(10), february(20)]

    expect sam.client.send(offering(ann, sam, 1, uma)) fails e and e.message.contains("already")
    sam.client.send(withdrawing(made))
    uma.client.send(declining(sam.client.send(offering(ann, sam, 1, uma))))
    expect owes(sam, ann) == [february(10), february(20)]
  })
}

test "an offer is out of date if a lesson is taught, even if the next has the same date" {
  play(() => {
    Salon { ann, sam, tess, .. } = sam_owes(3)
    agreed(ann, sam, lasting(600, february(1)))
    _ = sam.client.send(offering(ann, sam, 1, tess))
    agreed(ann, sam, lasting(600, february(2)))
    expect on_first_screen(tess)[0].why_out_of_date is none
    agreed(sam, ann, lasting(45, march(1)))
    expect on_first_screen(tess)[0].why_out_of_date
      == "These are no longer the oldest lessons owed."
  })
}

type Upset = redated | apprentice_left | taker_left | taker_is_apprentice

test "an offer is out of date only while its dates or its people have changed" {
  play(() => {
    Salon { owner, ann, sam, tess, .. } = sam_owes(3)
    made = sam.client.send(offering(ann, sam, 2, tess))
    upset: Upset = each(Upset.all)
    (first, second) = if upset is :apprentice_left { (ann, tess) } else { (tess, ann) }
    first.client.send(agreeing(made))
    for is_upset in [true, false] {
      match upset {
        :redated => {
          day = february(if is_upset { 11 } else { 10 })
          _ = ann.client.send(changing(records(ann, ann, sam)[1], lasting(600, day)))
          sam.client.send(confirming(records(sam, ann, sam)[1]))
        }
        :apprentice_left | :taker_left =>
          owner.client.send(Server.people.set_disabled(first.id, is_upset))
        :taker_is_apprentice => owner.client.send(
          Server.people.set_role(tess.id, if is_upset { :apprentice } else { :stylist })
        )
      }

      expect (on_first_screen(second)[0].why_out_of_date is not none) == is_upset
      if is_upset {
        expect second.client.send(agreeing(made)) fails e and e.kind is :invalid
      }
    }

    second.client.send(agreeing(made))
    expect open_offer(sam, ann, sam) is none and summary(sam, ann, sam).owed.size == 1
  })
}

const ask_ann = "Ann has to confirm or question a lesson from Sam first."

test "nobody can offer lessons while one of the giver's is waiting, even once he has left" {
  play(() => {
    Salon { owner, ann, sam, tess, .. } = sam_owes(2)
    taught = logged(sam, ann, lasting(45, february(28)))
    making = offering(ann, sam, 1, tess)
    for maker in [sam, owner] {
      expect maker.client.send(making) fails e and e.message == ask_ann
    }

    owner.client.send(Server.people.set_disabled(sam.id, true))
    expect owner.client.send(making) fails e and e.message == ask_ann

    ann.client.send(confirming(taught))
    made = owner.client.send(making)
    for asked in [ann, tess] { asked.client.send(agreeing(made)) }
    expect owes(tess, ann) == [february(10)] and owes(sam, ann).is_empty()
    expect summary(ann, ann, sam).taught_ahead == 0
  })
}

test "an offer is out of date until a waiting lesson is questioned, and an agreement to it stands"
    with test_tabs {
  set_time_limit(2m)
  play(() => {
    Salon { owner, ann, sam, tess, .. } = sam_owes(2)
    made = sam.client.send(offering(ann, sam, 1, tess))
    tess.client.send(agreeing(made))
    (anns, takers) = (ann.client.open_tab("/"), tess.client.open_tab("/"))
    expect anns.is_visible("Agree")
    taught = logged(sam, ann, lasting(45, march(1)))

    // This is what a screen that she opened earlier sends.
    expect ann.client.send(agreeing(made)) fails e
      and e.message == "That offer is out of date. {ask_ann}"
    for reader in [owner, sam] {
      expect open_offer(reader, ann, sam)?.why_out_of_date == ask_ann
    }

    wait(5s)
    expect anns.texts(css(".offer .alert, .offer button"))
      == ["This offer is out of date. {ask_ann}", "Decline"]
    expect takers.texts(css(".offer .alert"))
      == ["This offer is out of date. These are no longer the oldest lessons owed."]

    ann.client.send(questioning(taught))
    wait(5s)
    expect on_first_screen(ann)[0].yet_to_agree == [made.apprentice]
    anns.click("Agree")
    expect owes(tess, ann) == [february(1)] and owes(sam, ann) == [february(10)]
  })
}

test "waiting help doesn't stop a handover, and nor does another pair's waiting lesson" {
  play(() => {
    Salon { ann, bea, sam, tess, .. } = sam_owes(2)
    _ = logged(ann, sam, lasting(180, march(1)))
    _ = logged(sam, bea, lasting(45, march(1)))
    _ = logged(tess, ann, lasting(45, march(1)))
    hand_over(ann, sam, 2, tess)
    expect owes(tess, ann) == [february(1), february(10)]
  })
}

test "an offer gives the first reason that it's out of date, as far as its reader may know" {
  play(() => {
    Salon { owner, ann, sam, tess, .. } = full_salon()
    expect sam.client.send(offering(ann, sam, 1, tess)) fails e
      and e.message == "No lesson is owed."

    agreed(ann, sam, lasting(600, february(1)))
    _ = sam.client.send(offering(ann, sam, 1, tess))
    _ = logged(sam, ann, lasting(45, march(1)))
    expect on_first_screen(tess)[0].why_out_of_date
      == "These are no longer the oldest lessons owed."
    owner.client.send(Server.people.set_role(tess.id, :owner))
    expect on_first_screen(tess)[0].why_out_of_date == ask_ann
    owner.client.send(Server.people.set_role(tess.id, :apprentice))
    expect on_first_screen(ann)[0].why_out_of_date == "Tess is now an apprentice."
    owner.client.send(Server.people.set_disabled(tess.id, true))
    expect on_first_screen(ann)[0].why_out_of_date == "Tess has left the salon."
  })
}
