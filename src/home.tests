import test_tabs { BrowserTab, css }
import server/scenarios { wait }
import ./cast {
  agreed, changing, confirming, hired, lasting, logged, open_salon, questioning, records,
}
import ./main { play }
import ./terms { february }

with scenarios

test "each person sees their own pairs, with the longest wait first" with test_tabs {
  play(() => {
    (owner, ann, sam) = open_salon()
    (bea, tess) = (hired("Bea", :apprentice), hired("Tess", :stylist))
    agreed(owner, ann, lasting(30, february(1)))
    agreed(ann, sam, lasting(900, february(20)))
    agreed(ann, sam, lasting(330, february(22)))
    agreed(ann, tess, lasting(600, february(3)))
    agreed(bea, sam, lasting(45, february(3)))

    expect ann.client.open_tab("/").texts(css(".pair-card a, .pair-card hgroup")) == [
      "Tess",
      "Owes you 1 lesson Since Feb 3, 2027 · 26 days",
      "Sam",
      "Owes you 2 lessons Since Feb 20, 2027 · 9 days",
      "Owner",
      "No lessons owed 1 lesson taught ahead",
    ]
    his = sam.client.open_tab("/")
    expect his.texts(css(".pair-card a, .pair-card h3"))
      == ["Ann", "You owe 2 lessons", "Bea", "No lessons owed"]
    his.click("Bea")
    expect his.is_visible("Bea & Sam")
  })
}

test "an apprentice has to say whom they helped" with test_tabs {
  play(() => {
    (_, ann, _) = open_salon()
    tab = ann.client.open_tab("/")
    expect tab.has_text(css(".empty"), "Log the time")
    tab.click("Log help")
    tab.type("Minutes", "40")
    tab.click("Log it")
    expect tab.count(css(".field-error")) == 1
    tab.click("Sam")
    tab.click("Log it")
    expect tab.texts(css("#with-others .entry")) == ["Ann helped Sam for 40 min Mar 1, 2027"]
  })
}

test "unconfirmed entries go by whose turn it is, and Confirm all skips a questioned one"
    with test_tabs {
  play(() => {
    (_, ann, sam) = open_salon()
    _ = (logged(ann, sam, lasting(420, february(3))), logged(ann, sam, lasting(240, february(2))))
    doubtful = logged(ann, sam, lasting(900, february(4)))
    sam.client.send(questioning(doubtful))

    (hers, his) = (ann.client.open_tab("/"), sam.client.open_tab("/"))
    waiting: List<Text> = [
      "Ann helped Sam for 4 h Feb 2, 2027",
      "Ann helped Sam for 7 h Feb 3, 2027",
    ]
    expect his.texts(css("#to-confirm .entry")) == waiting
    expect hers.texts(css("#with-others .entry")) == waiting
    expect hers.texts(css("#to-correct .entry"))
      == ["Ann helped Sam for 15 h Feb 4, 2027 Sam: “Was it?”"]

    his.click("Confirm all 2")
    his.click("Yes, confirm")
    expect his.is_visible("You owe 1 lesson") and his.is_visible("1 h toward the next")
    expect his.texts(css(".entry")) == ["Ann helped Sam for 15 h Feb 4, 2027 Sam: “Was it?”"]
  })
}

test "an edit goes on if the entry is confirmed meanwhile, and removes that confirmation"
    with test_tabs {
  play(() => {
    (_, ann, sam) = open_salon()
    record = logged(ann, sam, lasting(60, february(3)))
    tab = ann.client.open_tab("/")
    tab.click("Edit: Ann helped Sam for 1 h")
    tab.type("Hours", "3")
    sam.client.send(confirming(record))
    wait(5s)
    tab.click("Save")
    expect tab.texts(css("#with-others .entry")) == ["Ann helped Sam for 3 h Feb 3, 2027"]
  })
}

test "Confirm all works after one entry has been confirmed by itself" with test_tabs {
  play(() => {
    (_, ann, sam) = open_salon()
    for minutes in [10, 20, 30] { _ = logged(ann, sam, lasting(minutes, february(3))) }
    tab = sam.client.open_tab("/")
    tab.click("Confirm: Ann helped Sam for 10 min")
    tab.click("Confirm all 2")
    tab.click("Yes, confirm")
    expect tab.is_visible("1 h toward the next")
  })
}

type Answer = confirm | question | confirm_all

// Gives Sam's answer to the help that lasted this long, or to all that's waiting for him.
fn answer(tab: BrowserTab, given: Answer, minutes: Int) {
  match given {
    :confirm => tab.click("Confirm: Ann helped Sam for {minutes} min")
    :question => {
      tab.click("Question: Ann helped Sam for {minutes} min")
      tab.type("What's wrong", "Was it?")
      tab.click("Send back")
    }
    :confirm_all => {
      tab.click(css("#to-confirm header button"))
      tab.click("Yes, confirm")
    }
  }

  wait(5s)
}

test "an answer is stopped by the other person's edit, and never by one's own earlier answer"
    with test_tabs {
  set_time_limit(3m)
  play(() => {
    (_, ann, sam) = open_salon()
    help = [10, 20, 30].map(minutes => logged(ann, sam, lasting(minutes, february(3))))
    tab = sam.client.open_tab("/")
    answer(tab, each(:confirm, :question), 10)

    is_edited = each(false, true)
    if is_edited {
      _ = ann.client.send(changing(help[1], lasting(20, february(2))))
      wait(5s)
    }

    second: Answer = each(:confirm, :question, :confirm_all)
    answer(tab, second, 20)
    left_after_answer = if second is :confirm_all { 0 } else { 1 }
    expect records(sam, ann, sam).count(it => it.status is :waiting)
      == if is_edited { 2 } else { left_after_answer }
    expect tab.has_text(css("body"), "has changed since") == is_edited
  })
}
