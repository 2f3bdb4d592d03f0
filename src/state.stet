// The stored data, and the rules that every change to it has to pass.
import server/private_rows { Private }
import server/saved_state { Tx }
import server/store
import ./document { Document }
import ./store_checks
import ./versions { Stamp, Version }

const max_documents = 1_000

pub data DocumentIndexes { link: store.Index<Text> }

pub DocumentIndexes is store.Indexes<(Text, Text), Private<Document>> {
  fn add_keys(edit self, _key: (Text, Text), stored: Private<Document>) {
    for reader in stored.read_for_index(@link).readers {
      if reader.link is some(link) { @link.add_unique(link.token_hash) }
    }
  }
}

// A document's key is its lawyer and its id. Only access.stet can look inside one.
pub type State {
  pub documents: store.Table<(Text, Text), Private<Document>, store.InMemory, DocumentIndexes> =
    store.Table(),

  // The versions before the current one, by their document's key and their number. They're apart
  // from it so that a change to a document doesn't write them all again.
  pub replaced: store.Table<(Text, Text, Int), Private<Version>> = store.Table(),
}

pub State is store.Tables

pub const database = saved_state.Database<State>.new()

// The stamps of a document's versions, newest first. There are none unless `rows` can open it.
pub fn State.stamps(self, rows: private_rows.Reader, id: Str) -> List<Stamp> {
  key: (Text, Text) = (rows.owner, id)
  some(some(current)) =
    @documents.read(key, stored => stored.read(rows).map(versions.stamp_of)) else return []
  var found: List<Stamp> = [current]
  for earlier in @replaced.all().under(key).reversed().keys() {
    if @replaced.read(earlier, stored => stored.read(rows).map(it => copy it.stamp))
        is some(some(stamp)) {
      found.push(stamp)
    }
  }

  found
}

// Puts `revised` in place of `stored`. If it's a new version, this keeps the one that it replaces,
// and drops any that are no longer kept.
pub fn State.replace_document(
  edit self,
  rows: private_rows.Reader,
  id: Str,
  take stored: Document,
  take revised: Document,
  now: Moment,
) {
  owner = rows.owner
  is_new_version = revised.version != stored.version
  revised.revision = stored.revision + 1
  if is_new_version { revised.saved_at = now }
  @documents.put((owner, id), Private(owner, revised))
  if not is_new_version { return }

  @replaced.insert((owner, id, stored.version), Private(owner, versions.current(stored)))
  all = @stamps(rows, id)
  for stamp in all {
    if not versions.is_kept(stamp, all) { @replaced.remove((owner, id, stamp.version)) }
  }
}

pub fn State.remove_document(edit self, key: (Text, Text)) {
  @documents.remove(key)
  _ = @replaced.remove_range(:under(key))
}

// Deletes a removed member's documents. The library calls it as that member.
pub fn State.remove_member(edit self, edit tx: Tx, _member_id: Str) {
  State { documents: _, replaced: _ } = self  // A new table won't compile until it's listed here.
  _ = @documents.remove_range(:under(tx.user_id))
  _ = @replaced.remove_range(:under(tx.user_id))
}

// What a change did to one document. One that it added has no `was`, and one that it removed has
// no `now`.
data DocumentChange {
  rows: read private_rows.Reader,
  id: Str,
  was: read Document?,
  now: read Document?,
}

fn DocumentChange.is_fair_draft(self, time: Moment) -> Bool {
  @was is some(was) and @now is some(now) and store_checks.is_fair_correction(was, now, time)
}

fn DocumentChange.carries_restrictions(self, before: State) -> Bool {
  (was, now) = (@was else return true, @now else return true)
  if now.text == was.text and now.version == was.version { return true }

  number = now.restored_from else return store_checks.preserves_restrictions(was, now)
  before.replaced.get((@rows.owner, @id, number)) is some(stored)
    and stored.read(@rows) is some(earlier)
    and store_checks.restores_restrictions(was, now, earlier)
}

fn DocumentChange.accounts_for_versions(self, after: State) -> Bool {
  was = @was else return true
  now = @now else return after.replaced.count_under((@rows.owner, @id)) == 0
  if now.version == was.version {
    return now.text == was.text and versions.stamp_of(now) == versions.stamp_of(was)
  }

  now.version == was.version + 1 and after.replaced.has((@rows.owner, @id, was.version))
}

// Checks each document that was added, edited or removed.
fn guard_documents(before: State, after: State, edit tx: Tx) {
  _ = after.documents.all_changes(before.documents, ((owner, id), old_row, new_row) => {
    rows = private_rows.read_as(owner)
    change = DocumentChange { rows, id, was: old_row?.read(rows), now: new_row?.read(rows) }
    is_hers = owner == tx.user_id
    tx.guard_rule(
      "only its lawyer changes a document, apart from an assistant's fair correction",
      is_hers or change.is_fair_draft(tx.now),
    )

    // The rule above has checked this of anyone else's correction.
    tx.guard_rule(
      "a lawyer's correction keeps every place and doubt, or those of the version she goes back to",
      not is_hers or change.carries_restrictions(before),
    )

    tx.guard_rule(
      "a version is kept when it's replaced, and deleted with its document",
      change.accounts_for_versions(after),
    )

    true  // This goes on to the next document.
  })
}

// Each version that was added is a copy of the one that was current, each that was removed no
// longer has to be kept, and none was edited.
fn are_versions_faithful(before: State, after: State) -> Bool {
  after.replaced.all_changes(before.replaced, ((owner, id, number), old_row, new_row) => {
    rows = private_rows.read_as(owner)
    match (old_row, new_row) {
      (none, some(added)) => added.read(rows) is some(version)
        and version.stamp.version == number
        and before.documents.read(
          (owner, id),
          stored => stored.read(rows) is some(was) and version.is_copy_of(was),
        ) == true
      (some(removed), none) => not after.documents.has((owner, id))
        or (removed.read(rows) is some(version)
          and not versions.is_kept(version.stamp, after.stamps(rows, id)))
      else => false
    }
  })
}

pub State is saved_state.Stored {
  keeps_members = true

  fn rules(before: State, after: State, edit tx: Tx) {
    State { documents, replaced: _ } = after  // A new table won't compile until it's listed here.

    guard_documents(before, after, edit tx)
    tx.guard_rule(
      "a replaced version stays as it was, for as long as it has to be kept",
      are_versions_faithful(before, after),
    )

    true_owner =
      documents.all_new_values(before.documents, row => row.owner, id => id == tx.user_id)
    tx.guard_rule("a document belongs to the lawyer who added it", true_owner)

    count = documents.count_under(tx.user_id)
    tx.guard_rule(
      "a lawyer has at most 1,000 documents",
      count <= max_documents or count <= before.documents.count_under(tx.user_id),
      message: "You have too many documents.",
    )
  }
}
