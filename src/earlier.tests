// Scenes that start on data which today's rules couldn't have made. Commit c41ea58 saved it, in a
// scene that began with `open_salon`:
// - Ann logged three entries of 16 hours to the stylist Tess for February 20, which are waiting.
// - The stylists odd0 to odd5 took the names in `false_names`, in names.tests.
// - The apprentices left0 to left4 took the names in `old_lookalikes` there, and then left.
// - A day then passed, so that the server forgot its request keys, which each scene uses again.
import server/scenarios
import ./cast { Actor, id_of, signed_in }
import ./entry { Kind }
import ./main

const saved = embed "earlier_data/"

pub fn play(scene: fn()) {
  main.play_with(autostart: false, () => {
    for (name, bytes) in saved { scenarios.write_file("data/{name}", bytes) }
    scenarios.start([])
    scene()
  })
}

pub fn actor(name: Str, logs: Kind) -> Actor {
  Actor { client: signed_in(name), id: id_of(signed_in("owner"), name), logs }
}
