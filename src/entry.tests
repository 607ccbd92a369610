pub const ann_and_sam = Pair { apprentice_id: "ann", stylist_id: "sam" }

// Ann's help to Sam, at ten hours a lesson unless `rate` says otherwise.
pub fn help(day: Date, minutes: Minutes, rate: Rate = 600, status: Status = :confirmed) -> Entry {
  Entry { pair: ann_and_sam, kind: :help, facts: Facts { day, minutes, note: "", rate }, status }
}

pub fn lesson(day: Date, note: Note = "", status: Status = :confirmed) -> Entry {
  facts = Facts { day, minutes: 45, note, rate: 600 }
  Entry { pair: ann_and_sam, kind: :lesson, facts, status }
}
