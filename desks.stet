// What a team's threads share. Each has a *desk* with its own lock, which holds its order for the
// current run and what's left of its region.
//
// The caller invites each thread to a run, and withdraws the invitations that are still there when
// no work is left. It waits only for the threads that joined. So one that's asleep, or that the
// system has paused, delays nobody.

part of loops

pub port Desks<K: Copy> {
  // Starts a thread's run.
  internal invite(thread: Int, region: Stretch, take order: Order<K>)

  // Returns the thread's order, unless there's none or it has been withdrawn.
  internal join(thread: Int) -> Order<K>?

  // Takes a chunk of what's left of a region below `limit`, if there's any, and says what remains.
  internal take_chunk(
    owner: Int,
    end: End,
    limit: Step,
    profile: Profile,
    is_recording: Bool,
  ) -> Split?

  internal left(owner: Int) -> Stretch
  internal leave(thread: Int, take tally: Tally)

  // Ends a thread's run and returns what it did, or returns none if it's still working.
  internal collect(thread: Int) -> Tally?
}

type Seat<K> = away | invited(Order<K>) | inside | finished(Tally)

const nothing = Stretch { from: 0, to: 0 }

pub locked type Desk<K: Copy + Owned> { seat: Seat<K> = :away, left: Stretch = nothing }

// Returns what a team needs in order to pass kernels of one type to its threads. Provide it around
// `with_team`, as in `with loops.Desks = loops.new_desks<Job>() { … }`.
pub fn new_desks<K: Kernel>() -> List<Desk<K>> {
  List.filled_by(cores.most_threads + 1, _ => Desk<K> {})
}

pub Desk<K> is Desks<K> {
  fn invite(edit self, _thread: Int, region: Stretch, take order: Order<K>) {
    @left = region
    @seat = :invited(order)
  }

  fn join(edit self, _thread: Int) -> Order<K>? {
    match replace(edit @seat, :inside) {
      :invited(order) => order
      other => {
        @seat = other
        none
      }
    }
  }

  fn take_chunk(
    edit self,
    _owner: Int,
    end: End,
    limit: Step,
    profile: Profile,
    is_recording: Bool,
  ) -> Split? {
    needed = @left.below(limit)
    if needed.size() == 0 { return none }
    split = needed.split(end, profile, is_recording)
    @left = split.rest
    split
  }

  fn left(self, _owner: Int) -> Stretch { @left }

  fn leave(edit self, _thread: Int, take tally: Tally) { @seat = :finished(tally) }

  fn collect(edit self, _thread: Int) -> Tally? {
    if @seat is :inside { return none }

    // A stopped run leaves steps here. A helper that joins the next run before this desk has its
    // new region mustn't find them.
    @left = nothing
    if replace(edit @seat, :away) is :finished(tally) { tally } else { Tally {} }
  }
}
