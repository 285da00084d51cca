// Small values that several modules' tests share.
import sha256
import zone
import ./course { Assignment, Course, Student, Upload }

// Stands for the date and the time that every tag begins with.
pub const stamp = "YMD_HMS_"

pub fn hour(number: Int) -> Moment { Moment.epoch() + 1h * number }

// It has two pages, and is due at hour 10.
pub fn essay() -> Assignment {
  Assignment { id: "essay", pieces: ["p1", "p2"], due: hour(10), zone: zone.Zone.new_utc() }
}

// Ann's first page of the essay. Its name stands for its contents too.
pub fn upload(file: Str, at: Int) -> Upload {
  Upload {
    file,
    sender: "ann",
    received: hour(at),
    written_time: "hour {at}",
    assignment: "essay",
    pieces: ["p1"],
    members: ["ann"],
    digest: sha256.sha256(file),
    tag: "{stamp}{file}",
  }
}

// Ann and Bob have the essay to write.
pub fn class_with(uploads: List<Upload>) -> Course {
  Course {
    students: ["ann", "bob"].map(id => Student { id, name: id }),
    assignments: [essay()],
    uploads,
  }
}
