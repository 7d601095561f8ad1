// Finds a split or a dividend that was sent under two ids.
import ./announcements { Action, Announcement }
import ./events { is_same_event, key_of, keys_match }
import ./orders { Code }
import ./refusal { Refusal }
import ./register { Due }

// `latest` has this announcement's split or dividend under another id too.
pub spec fn is_repeated(latest: Map<Code, Announcement>, id: Code, action: Action) -> Bool {
  any other_id, other in latest {
    other_id != id and other.action is some(its_action) and is_same_event(action, its_action)
  }
}

// The other id counts even if an earlier night applied it, as when it was then put off until
// tonight.
pub fn check_none(latest: Map<Code, Announcement>, due: [Due]) {
  proved require every each in due { latest.get(each.id)?.action == each.action }
  claim fails == any each in due { is_repeated(latest, each.id, each.action) }

  prove every a: Action, b: Action { (key_of(a) == key_of(b)) == is_same_event(a, b) } by {
    keys_match(a, b)
  }

  due_ids = Map.of(due, each => (key_of(each.action), each.id))
  for id, announcement in latest {
    action = announcement.action else continue
    if due_ids.get(key_of(action)) is some(due_id) and due_id != id {
      fail Refusal {
        message: "announcement {due_id} has the same symbol, ex-date and terms as {id}. "
          + "Withdraw or correct it",
      }
    }
  }
}
