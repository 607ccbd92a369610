// Who is waiting for a lesson, across the whole salon.
import server/backend { Now, Staff, User }
import ./access
import ./pairs { Summary }
import ./state { database }

export query longest_first(owner: Staff, now: Now) -> List<Summary> {
  db = database.state()
  today = db.today(now) else return []
  logs = access.all_logs(db, User.of_staff(owner))
  pairs.longest_wait_first(
    logs.map((pair, log) => Summary(db, database.members(), today, pair, log))
  )
}
