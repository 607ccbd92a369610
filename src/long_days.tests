// An apprentice's help for one day comes to 24 hours at most.
import tasks
import test_tabs { css }
import server/scenarios
import ./cast {
  Salon, agreed, changing, confirming, confirming_all, deleting, full_salon, hired, lasting, logged,
  logging, open_pair, open_salon, questioning, records, summary,
}
import ./earlier
import ./main { play }
import ./people
import ./terms { february, march }

with scenarios

fn too_long(logged_so_far: Str) -> Text {
  "A day's help can come to 24 hours at most, and you've logged {logged_so_far} for that day."
}

test "help can't be logged, lengthened or moved so that its day has over 24 hours" {
  play(() => {
    (_, ann, sam) = open_salon()
    (bea, tess) = (hired("Bea", :apprentice), hired("Tess", :stylist))
    an_hour = logged(ann, sam, lasting(60, february(28)))
    sixteen = logged(ann, sam, lasting(960, march(1)))
    eight = logged(ann, tess, lasting(480, march(1)))
    sam.client.send(questioning(sixteen))
    tess.client.send(confirming(eight))

    saved = records(ann, ann, sam) + records(ann, ann, tess)
    for stylist in [sam, tess] {
      expect logged(ann, stylist, lasting(1, march(1))) fails e and e.message == too_long("24 h")
    }

    moving = changing(an_hour, lasting(60, march(1)))
    for call in [changing(eight, lasting(481, march(1))), copy moving] {
      expect ann.client.send(call) fails e and e.message == too_long("24 h")
    }

    expect records(ann, ann, sam) + records(ann, ann, tess) == saved

    _ = logged(bea, sam, lasting(960, march(1)))
    agreed(sam, ann, lasting(960, march(1)))
    _ = ann.client.send(changing(eight, lasting(420, march(1))))
    expect ann.client.send(moving).day == march(1)
  })
}

test "help to a stylist who has left still fills its day, until it's deleted" {
  play(() => {
    Salon { owner, ann, sam, tess, .. } = full_salon()
    sixteen = logged(ann, sam, lasting(960, march(1)))
    _ = logged(ann, tess, lasting(480, march(1)))
    owner.client.send(Server.people.set_disabled(sam.id, true))
    expect logged(ann, tess, lasting(1, march(1))) fails e and e.message == too_long("24 h")
    ann.client.send(deleting(sixteen))
    expect logged(ann, tess, lasting(960, march(1))).details.hours == 16
  })
}

test "a day that was saved with 48 hours still counts, and takes any change that adds nothing" {
  earlier.play(() => {
    (ann, tess) = (earlier.actor("Ann", :help), earlier.actor("Tess", :lesson))
    tess.client.send(confirming_all(records(tess, ann, tess)))
    counted = summary(ann, ann, tess)
    expect (counted.owed.size, counted.leftover) == (4, 480)
    expect logged(ann, tess, lasting(1, february(20))) fails e and e.message == too_long("48 h")

    for details in [
      lasting(960, february(20), "Towels"),
      lasting(900, february(20), "Towels"),
      lasting(900, february(21), "Towels"),
    ] {
      _ = ann.client.send(changing(records(ann, ann, tess)[0], details))
    }

    moved = copy records(ann, ann, tess)[0]
    expect (moved.details.day, moved.details.hours) == (february(21), some(15))
    expect ann.client.send(changing(moved, lasting(900, february(20)))) fails e
      and e.message == too_long("32 h")
  })
}

test "of three entries that are logged at once, only those that fit the day are saved" {
  set_time_limit(2m)
  play(() => {
    (owner, ann, sam) = open_salon()
    stylists = [copy sam, copy owner, copy sam]
    statuses = simulate(only: [], () => tasks.map_index(3, i => {
      ann.client.post_call(logging(ann, stylists[i], lasting(600, march(1)))).status()
    }))

    expect statuses.sorted() == [200, 200, 400]
    expect (records(ann, ann, sam) + records(ann, ann, owner)).size == 2
  })
}

test "the form says how much is logged for a day that would be too long" with test_tabs {
  play(() => {
    (_, ann, sam) = open_salon()
    _ = logged(ann, hired("Tess", :stylist), lasting(930, march(1)))
    tab = open_pair(ann, ann, sam)
    tab.click("Log help")
    tab.type("Hours", "9")
    tab.click("Log it")
    expect tab.is_visible(too_long("15 h 30 min")) and tab.value("Hours") == "9"
    tab.type("Hours", "8")
    tab.click("Log it")
    expect tab.texts(css(".entry")) == ["Ann helped Sam for 8 h Mar 1, 2027"]
  })
}
