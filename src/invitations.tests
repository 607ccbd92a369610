// Inviting an address that has been invited already, and withdrawing an invitation.
import calls { ExportCall }
import tasks
import test_tabs { css }
import server/scenarios { anonymous, checkpoint, wait }
import ./account
import ./cast { Actor, email_of, hired, id_of, lasting, mailed_code, open_salon, signed_in }
import ./entries
import ./home
import ./main { play }
import ./people
import ./reset
import ./roles { Role }
import ./terms { february, march }
import ./waiting

with scenarios

// Val is invited as a stylist, and Ann logs 10 hours to her. Returns the owner, and Val's code.
fn invite_val() -> (Actor, Text) {
  ((owner, ann, _), since) = (open_salon(), checkpoint())
  owner.client.send(Server.people.invite("Val", "val@example.com", :stylist))
  code = mailed_code("Val", since)
  _ = ann.client.send(Server.entries.log(:help, lasting(600, march(1)), id_of(owner.client, "Val")))
  (owner, code)
}

fn accepting(code: Text) -> ExportCall<()> { Server.reset.set_password(code, "a-password") }

// Who signs in at Val's address, and the hours of each entry that they have to confirm.
fn at_vals_address() -> (Text, Role, List<Int>) {
  client = signed_in("val")
  (me, overview) = (client.send(Server.account.me()), client.send(Server.home.overview()))
  (me.name, me.role, overview.to_confirm.map(it => it.record.details.hours else 0))
}

test "inviting an address under another name or role is refused, and leaves its link working" {
  play(() => {
    (owner, code) = invite_val()
    since = checkpoint()
    for inviting in [
      Server.people.invite("Wendy", "val@example.com", :stylist),
      Server.people.invite("Wendy", "VAL@example.com", :stylist),
      Server.people.invite("Val", "val@example.com", :apprentice),
    ] {
      expect owner.client.send(inviting) fails e
        and e.message.starts_with("Val is already invited at that address, as a stylist.")
    }

    wait(1m)
    expect since.outgoing_calls("MAIL").is_empty()
    anonymous().send(accepting(code))
    expect at_vals_address() == ("Val", :stylist, [10])
  })
}

test "inviting someone again as they are sends a new link" {
  play(() => {
    (owner, old_code) = invite_val()
    since = checkpoint()
    owner.client.send(Server.people.invite("Val", "val@example.com", :stylist))
    new_code = mailed_code("Val", since)
    expect anonymous().send(accepting(old_code)) fails _
    anonymous().send(accepting(new_code))
    expect at_vals_address() == ("Val", :stylist, [10])
  })
}

test "once an invitation is withdrawn, someone else can be invited there, and gets no hours" {
  play(() => {
    (owner, _) = invite_val()
    owner.client.send(Server.people.withdraw(id_of(owner.client, "Val")))
    since = checkpoint()
    owner.client.send(Server.people.invite("Wendy", "val@example.com", :stylist))
    anonymous().send(accepting(mailed_code("Val", since)))
    expect at_vals_address() == ("Wendy", :stylist, [])
  })
}

test "help that was logged to a mistyped invitation stays with it once that's withdrawn"
    with test_tabs {
  play(() => {
    (owner, ann, _) = open_salon()
    owner.client.send(Server.people.invite("Val", "vla@example.com", :stylist))
    first_id = id_of(owner.client, "vla")
    _ = ann.client.send(Server.entries.log(:help, lasting(600, february(1)), first_id))
    expect owner.client.send(Server.waiting.held_up_help()).map(it => it.stylist.name) == ["Val"]

    owner.client.send(Server.people.withdraw(first_id))
    _ = hired("Val", :stylist)
    expect at_vals_address() == ("Val", :stylist, [])
    expect owner.client.send(Server.waiting.held_up_help()).is_empty()
    expect ann.client.open_tab("/").texts(css(".pair-card :is(a, .badge, hgroup p)"))
      == ["Val", "Has left", "1 entry unconfirmed"]
  })
}

test "if two people are invited at one address at once, just one of them is" {
  set_time_limit(2m)
  play(() => {
    owner = signed_in("owner")
    guests: List<(Text, Role)> = [("Val", :stylist), ("Wendy", :apprentice)]
    statuses = simulate(only: [], () => tasks.map_index(2, i => {
      owner.post_call(Server.people.invite(guests[i].0, "val@example.com", guests[i].1)).status()
    }))

    winner = statuses.find_where(it => it < 300) else panic("one of them comes first")
    expect 400 <= statuses[1 - winner] < 500
    expect owner.send(Server.people.list())
        .filter(it => it.is_invited)
        .map(it => (it.name, it.role))
      == [guests[winner]]
  })
}

test "the form says who is invited at an address if their role isn't chosen again" with test_tabs {
  play(() => {
    tab = invite_val().0.client.open_tab("/people")
    tab.type("Their name", "Val")
    tab.type("Their email", "val@example.com")
    tab.click("Invite")
    expect tab.has_text(css("form"), "Val is already invited at that address, as a stylist.")
    expect tab.texts(css("main li:last-child .badge")) == ["Invited", "Stylist"]
    tab.type("Their role", "Stylist")
    tab.click("Invite")
    expect tab.is_visible("Their invitation is on its way.")
  })
}

// There are few of each, so that steps often meet at one address.
table Guest | typed: Str | name_is: Str {
  val       | "Val"      | "val"
  loud_val  | " VAL"     | "val"
  wendy     | "Wendy"    | "wendy"
}

table Address | typed: Str        | mailbox: Str {
  first       | "one@example.com" | "one"
  loud_first  | "ONE@Example.com" | "one"
  second      | "two@example.com" | "two"
}

type Step = invite(Guest, Address, Role) | set_role(Address, Role) | withdraw(Address)
type Steps = List<Step> where it.size <= 12

test "whoever is invited at an address stays as they are, whatever else is sent there" (
  steps: Steps,
) {
  set_time_limit(2m)
  play(() => {
    owner = signed_in("owner")
    var invited = Map<Text, (Guest, Role)>()
    first: List<Step> = [:invite(:val, :first, :stylist)]
    for step in first + steps {
      match step {
        :invite(guest, address, role) => {
          is_welcome = match invited.get(address.mailbox) {
            some((there, as_role)) => there.name_is == guest.name_is and as_role == role
            none => not invited.any((_, it) => it.0.name_is == guest.name_is)
          }

          since = checkpoint()
          call = Server.people.invite(guest.typed, address.typed, role)
          if is_welcome {
            owner.send(call)
            _ = invited.get_or_insert(address.mailbox, (guest, role))
          } else {
            expect owner.send(call) fails e and e.kind is :invalid
          }

          wait(30s)
          expect since.outgoing_calls("MAIL").size == if is_welcome { 1 } else { 0 }
        }
        :set_role(address, role) => if edit invited.get(address.mailbox) is some(there) {
          owner.send(Server.people.set_role(id_of(owner, address.mailbox), role))
          there.1 = role
        }
        :withdraw(address) => if invited.swap_remove(address.mailbox) is not none {
          owner.send(Server.people.withdraw(id_of(owner, address.mailbox)))
        }
      }

      listed = owner.send(Server.people.list()).filter(it => it.is_invited)
      expect Map.of(listed, it => (it.email.lower_ascii(), (it.name, it.role)))
        == Map.of(invited.keys(), at => (email_of(at), (Text(invited[at].0.typed), invited[at].1)))
    }
  })
}
