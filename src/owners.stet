// Which driver has each session of a run. None of this is saved.
//
// A trace may have as many sessions as requests, and there's no room to keep their names twice. So
// this is a hash table whose entries give a session by the number of one of its requests.
import crc
import server/store
import ./crew { DriverId }
import ./terms { Count, Name, Number }
import ./traces { TraceView }

// The most memory that a run's sessions take for each request of its trace. With a session for each
// request and the longest name for the run, it was measured at 11. Larger numbers take a little
// more.
pub const bytes_per_request = 16

// Sessions share a row, since a row takes more memory than an entry does.
const requests_per_bucket = 32

// A session's driver, and that driver's `spreads` when it was dealt the session. So a SPREAD makes
// every session due to be dealt again, without visiting any.
pub data Owner { request: Number, driver: DriverId, spreads: Size }

// `mark` is part of the session's hash, and spares most lookups in the trace.
data Entry { mark: u8, owner: Owner }

type BucketCount = Int where 1 <= it

// `by_name` is what a run's buckets stand for.
data Directory { buckets: BucketCount, by_name: ProofOnly<SpecMap<Name, Owner>> }

pub type Owners {
  directories: store.Table<Name, Directory, store.Unsaved> = store.Table(),
  buckets: store.Table<(Name, Int), List<Entry>, store.Unsaved> = store.Table(),
}

pub Owners is store.Tables

pub fn Owners.new() -> Owners { Owners {} }

// Returns the session's bucket and mark.
fn place(session: Name, buckets: BucketCount) -> (Int, u8) {
  hash = crc.crc32(0, session)
  (Int(hash >> 8) % buckets, u8.wrap(hash))
}

// ## What's always true

pub spec fn Owners.row(self, key: (Name, Name)) -> Owner? {
  (try @directories.row(key.0)).by_name.get(key.1)
}

pub spec fn Owners.is_valid(self) -> Bool {
  opaque
  every run: Name { @stands_for_its_names(run) }
}

// Each of the run's sessions has one entry, in its own place, and there are no others.
spec fn Owners.stands_for_its_names(self, run: Name) -> Bool {
  if @directories.row(run) is some(directory) {
    (every session: Name {
      if directory.by_name.get(session) is some(owner) {
        (bucket, mark) = place(session, directory.buckets)
        @buckets.row((run, bucket)) is some(entries) and entries.has(Entry { mark, owner })
      }
    })
      and every bucket: Int {
        if @buckets.row((run, bucket)) is some(entries) {
          every entry in entries {
            any session: Name {
              directory.by_name.get(session) == entry.owner
                and place(session, directory.buckets) == (bucket, entry.mark)
            }
          }
        }
      }
  }
}

// Whether each of the run's owners has a request of its own session.
pub spec fn Owners.agree_with(self, run: Name, trace: TraceView) -> Bool {
  every session: Name {
    if @row((run, session)) is some(owner) {
      trace.traces.requests.row((trace.name, owner.request))?.session == session
    }
  }
}

pub spec fn Owners.has_forgotten(self, run: Name) -> Bool {
  @directories.row(run) is none and every bucket: Int { @buckets.row((run, bucket)) is none }
}

// ## Finding and changing

fn Entry.is_of(self, session: Name, mark: u8, trace: TraceView) -> Bool {
  @mark == mark and trace.is_of_session(@owner.request, session)
}

pub fn Owners.get(self, run: Name, session: Name, trace: TraceView) -> Owner? {
  claim if @is_valid() and @agree_with(run, trace) { result == @row((run, session)) }

  (bucket, mark) = place(session, try @directories.get(run)?.buckets)
  entries = try @buckets.get((run, bucket))
  entries[try entries.find_where(entry => entry.is_of(session, mark, trace))].owner
}

pub fn Owners.put(edit self, run: Name, session: Name, owner: Owner, trace: TraceView) {
  claim every key: (Name, Name) {
    @row(key) == if key == (run, session) { some(owner) } else { (old self).row(key) }
  }

  claim if (old self).is_valid() and (old self).agree_with(run, trace) { @is_valid() }

  directory = @directories.get(run) else @start(run, trace.size())
  (bucket, mark) = place(session, directory.buckets)
  var entries = @buckets.get((run, bucket)) else []
  entries.retain(entry => not entry.is_of(session, mark, trace))

  // The entries that are left are of other sessions, so the new owner takes none of theirs.
  prove if (old self).is_valid() and (old self).agree_with(run, trace) {
    every entry in entries {
      any other: Name {
        other != session
          and directory.by_name.get(other) == entry.owner
          and place(other, directory.buckets) == (bucket, entry.mark)
      }
    }
  }

  entries.push(Entry { mark, owner })
  @buckets.put((run, bucket), entries)
  @directories.put(run, Directory {
    ..directory,
    by_name: proof_only(directory.by_name.with_entry(session, owner)),
  })
}

fn Owners.start(edit self, run: Name, requests: Count) -> Directory {
  if @buckets.count_under(run) > 0 { panic("a run's name is used again only once it's swept") }
  directory = Directory {
    buckets: requests / requests_per_bucket + 1,
    by_name: proof_only(SpecMap<Name, Owner>()),
  }

  @directories.put(run, directory)
  directory
}

// Removes up to about that many of a run's sessions, and returns whether there may be more.
pub fn Owners.sweep(edit self, run: Name, limit: Int) -> Bool {
  claim if (old self).is_valid() { @is_valid() }
  claim every key: (Name, Name) {
    @row(key) == if key.0 == run { none } else { (old self).row(key) }
  }

  claim result or @has_forgotten(run)

  @directories.remove(run)
  _ = @buckets.remove_range(:under(run), limit.ceil_div(requests_per_bucket))
  @buckets.count_under(run) > 0
}
