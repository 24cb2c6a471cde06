// Every rating is saved or removed here, so that the kept records follow their objectors' later
// answers.
import ../share/standing { is_objection }
import ./state { CommentKey, KeptObjection, KeptObjectionKey, Rating, State }

// Replaces the author's last rating, if they have one.
pub fn save(edit db: State, key: CommentKey, rating: Rating) {
  if db.ratings.get(key) is some(last)
      and is_objection(last.verdict)
      and is_objection(rating.verdict) {
    stay_on_kept_records(edit db, key, last, rating.note)
  } else {
    leave_kept_records(edit db, key)
  }

  db.ratings.put(key, rating)
}

pub fn remove(edit db: State, key: CommentKey) {
  leave_kept_records(edit db, key)
  db.ratings.remove(key)
}

// This is for good. Their counts stay.
fn leave_kept_records(edit db: State, key: CommentKey) {
  _ = db.kept_objections.remove_range(:under(key))
}

// They object again, so each kept record has to go on showing the answer that it had.
fn stay_on_kept_records(edit db: State, key: CommentKey, last: Rating, new_note: Str) {
  // This only carries the loop's work to the proof of the rules, which say what's right.
  claim every other: KeptObjectionKey {
    before = (old db).kept_objections.row(other)
    db.kept_objections.row(other)
      == if (other.0, other.1) == key {
        before.map(it => after_objecting_again(it, last, new_note))
      } else {
        before
      }
  }

  keys = db.kept_objections.all().under(key).keys()
  for done, kept_key in keys {
    invariant every other: KeptObjectionKey {
      before = (old db).kept_objections.row(other)
      db.kept_objections.row(other)
        == if keys[..done].has(other) {
          before.map(it => after_objecting_again(it, last, new_note))
        } else {
          before
        }
    }

    kept = db.kept_objections.get(kept_key) else panic("its key was just listed")
    db.kept_objections.put(kept_key, after_objecting_again(kept, last, new_note))
  }
}

fn after_objecting_again(kept: KeptObjection, last: Rating, new_note: Str) -> KeptObjection {
  var answer = kept.answer_when_kept(last)
  if answer.note is :same and new_note != last.note {
    answer.note = if last.note == "" { :added_since } else { :taken_down }
  }

  KeptObjection { ..kept, answer }
}
