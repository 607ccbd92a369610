// Which names someone may take or be invited under, and which count as the same.
import calls { Edit }
import test_tabs
import server/scenarios { kill, start }
import ./account
import ./cast { id_of, invited, open_salon, signed_in }
import ./earlier
import ./main { play }
import ./people
import ./state { UserName }

test "someone changes their name, but not to a blank" with scenarios, test_tabs {
  play(() => {
    tab = signed_in("owner").open_tab("/account")
    tab.type("Your name", " ")
    tab.click("Save name")
    expect tab.is_visible("Enter a name of up to 100 characters.")
    tab.type("Your name", "Odette")
    tab.click("Save name")
    expect tab.has_text("Your account", "Odette")
  })
}

test "two people at the salon can't be given the same name" with scenarios {
  play(() => {
    ((ann, _), _) = (invited("Ann"), invited("Sam"))
    expect ann.send(Server.account.rename(Edit.of("Ann", "ANN"))) == "ANN"
    expect ann.send(Server.account.rename(Edit.of("ANN", " sam"))) fails e
      and e.message.contains("has that name")
    inviting = Server.people.invite("Sam", "samantha@example.com", :stylist)
    expect signed_in("owner").send(inviting) fails e and e.message.contains("has that name")
  })
}

test "a leaver can't be let back in while someone else has their name" with scenarios {
  play(() => {
    (owner, (ann, _), (_, sam_id)) = (signed_in("owner"), invited("Ann"), invited("Sam"))
    owner.send(Server.people.set_disabled(sam_id, true))
    expect ann.send(Server.account.rename(Edit.of("Ann", "Sam"))) == "Sam"

    letting_in = Server.people.set_disabled(sam_id, false)
    expect owner.send(letting_in) fails e and e.message.contains("now has their name")
    expect owner.send(Server.people.list()).count(it => it.is_disabled) == 1
    _ = ann.send(Server.account.rename(Edit.of("Sam", "Sam A.")))
    owner.send(letting_in)
    expect signed_in("Sam").send(Server.account.me()).name == "Sam"
  })
}

test "a name isn't new for having a second space in it" with scenarios {
  play(() => {
    (_, owner) = (invited("Sam"), signed_in("owner"))
    owner.send(Server.people.invite("Mary Ann", "mary@example.com", :stylist))
    expect owner.send(Server.people.invite("Mary  Ann", "ann@example.com", :stylist)) fails e
      and e.message.contains("has that name")
  })
}

test "an owner who's added by a new OWNER_EMAIL doesn't get the first one's name" with scenarios {
  play(() => {
    kill()
    start(["OWNER_EMAIL=second@example.com"])
    expect signed_in("second").send(Server.people.list()).map(it => it.name) == ["Owner", "Owner 2"]
  })
}

// On the page, each of these looks just like "Zoé Li", apart from its case.
const lookalikes: List<UserName> = [
  "ZOÉ li",
  " Zoé Li ",
  "Zoe\u{301} Li",
  "Zoé   Li",
  "Zoé\u{a0}Li",
  "Zoe\u{200d}\u{301} Li",
]

// So do these, which only an earlier version would save.
const old_lookalikes: List<UserName> = [
  "Zoé\tLi",
  "Zoé\nLi",
  "Zoé Li\u{200b}",
  "Zo\u{ad}é Li",
  "Zoé \u{2060} Li",
]

// Someone called `name` has left. Once Zoé Li is invited, there's no way for anyone to have it.
fn expect_taken_by_zoe(name: UserName, leaver_id: Text) {
  (owner, ann) = (signed_in("owner"), signed_in("Ann"))
  owner.send(Server.people.invite("Zoé Li", "zoe@example.com", :stylist))

  expect ann.send(Server.account.rename(Edit.of("Ann", name))) fails e
    and e.message.contains("has that name")
  expect owner.send(Server.people.invite(name, "li@example.com", :stylist)) fails e
    and e.message.contains("has that name")
  expect owner.send(Server.people.set_disabled(leaver_id, false)) fails e
    and e.message.contains("now has their name")

  // One that can be told apart is free.
  expect ann.send(Server.account.rename(Edit.of("Ann", "Zoe Li"))) == "Zoe Li"
  expect ann.send(Server.account.rename(Edit.of("Zoe Li", "ZoéLi"))) == "ZoéLi"
}

test "however someone gets a name, it can't look the same as a colleague's" with scenarios {
  play(() => {
    ((owner, _, sam), name) = (open_salon(), copy each(lookalikes))
    _ = sam.client.send(Server.account.rename(Edit.of("Sam", name)))
    owner.client.send(Server.people.set_disabled(sam.id, true))
    expect_taken_by_zoe(name, sam.id)
  })
}

test "a lookalike that an earlier version saved counts as the same name too" with scenarios {
  earlier.play(() => {
    at = each(0..old_lookalikes.size)
    expect_taken_by_zoe(old_lookalikes[at], id_of(signed_in("owner"), "left{at}"))
  })
}

// Each of these shows as "Sam", or as nothing.
const false_names: List<UserName> = [
  "Sam\u{2800}",
  "Sam\u{1}",
  "Sam\u{7f}",
  "Sam\u{fff9}",
  "\u{202e}maS\u{202c}",
  "\u{2800}",
]

const what_a_name_holds = "A name needs a letter, and can't have symbols or hidden characters."

test "a name that hides something is refused, in a change of name and in an invitation"
    with scenarios {
  play(() => {
    (owner, _, (tess, _)) = (signed_in("owner"), invited("Sam"), invited("Tess"))
    for name in false_names {
      expect tess.send(Server.account.rename(Edit.of("Tess", name))) fails e
        and e.message == what_a_name_holds
      expect owner.send(Server.people.invite(name, "new@example.com", :stylist)) fails e
        and e.message == what_a_name_holds
    }

    expect owner.send(Server.people.list()).map(it => it.name) == ["Owner", "Sam", "Tess"]
  })
}

// The last five need a joiner, a variation selector, a vowel separator or a wide space.
const real_names: List<UserName> = [
  "Zoë",
  "D'Arcy-Lee",
  "Tess 2",
  "שרה",
  "美咲",
  "O’Neil, Jr.",
  "Nguye\u{302}\u{303}n",
  "Keʻala",
  "Gal·la",
  "D´Souza",
  "Даша",
  "Νίκη",
  "فاطمة",
  "प्रिया",
  "สมศักดิ์",
  "민준",
  "ጸሐይ",
  "བསྟན་འཛིན",
  "メアリー・ジェーン",
  "علی\u{200c}رضا",
  "ශ්\u{200d}රියානි",
  "葛\u{e0100}城",
  "ᠰᠠᠷ\u{180e}ᠠ",
  "山田\u{3000}花子",
]

test "real names in any alphabet can be taken, and invited" with scenarios {
  play(() => {
    (owner, (tess, _)) = (signed_in("owner"), invited("Tess"))
    for at, name in real_names {
      expect tess.send(Server.account.rename(Edit.of("Tess", name))) == name
      _ = tess.send(Server.account.rename(Edit.of(name, "Tess")))
      owner.send(Server.people.invite(name, "new{at}@example.com", :stylist))
    }

    expect owner.send(Server.people.list())[2..].map(it => it.name) == real_names
  })
}

test "someone whose false name was saved earlier can sign in and change it"
    with scenarios, test_tabs {
  earlier.play(() => {
    at = each(0..false_names.size)
    tab = signed_in("odd{at}").open_tab("/account")
    expect signed_in("odd{at}").send(Server.account.me()).name == false_names[at]
    tab.type("Your name", "Tess\u{2800}")
    tab.click("Save name")
    expect tab.is_visible(what_a_name_holds)
    tab.type("Your name", "Odette")
    tab.click("Save name")
    expect tab.has_text("Your account", "Odette")
  })
}

test "a name may have punctuation and 100 characters, but needs a letter and no symbol"
    with scenarios, test_tabs {
  play(() => {
    (name, answer) = each(
      (Text("Tess & Co."), "Your name has been saved."),
      ("a".repeat(100), "Your name has been saved."),
      (Text("42"), what_a_name_holds),
      (Text("Tess ✂"), what_a_name_holds),
      ("a".repeat(101), "Enter a name of up to 100 characters."),
    )

    tab = invited("Tess").0.open_tab("/account")
    tab.type("Your name", name)
    tab.click("Save name")
    expect tab.is_visible(answer)
  })
}
