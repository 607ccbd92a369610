import server/scenarios
import ./account { signed_in }
import ./main { play }
import ./people { invited }
import ./terms { terms_of }

with scenarios

test "only the owner sets the terms, and everyone can read them" {
  play(() => {
    (owner, (bo, _)) = (signed_in("owner"), invited("bo", :stylist))
    setting = Server.salon.set_first_terms(terms_of(10.0))
    expect bo.send(setting) fails e and e.kind is :forbidden
    owner.send(setting)
    expect owner.send(setting) fails e and e.message.contains("set already")

    changing = Server.salon.change_terms(Edit.of(terms_of(10.0), terms_of(8.0)))
    expect bo.send(changing) fails e and e.kind is :forbidden
    _ = owner.send(changing)
    expect bo.send(Server.salon.history()).map(it => it.terms) == [terms_of(8.0), terms_of(10.0)]

    from_old_screen = Server.salon.change_terms(Edit.of(terms_of(10.0), terms_of(12.0)))
    expect owner.send(from_old_screen) fails e and e.code == "changed_elsewhere"
  })
}
