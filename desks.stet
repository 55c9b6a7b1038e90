// What a team's threads share. Each has a *desk* with its own lock, which holds its order for the
// current run and what's left of its region.
//
// The caller invites each thread to a run, and withdraws the invitations that are still there when
// no work is left. It waits only for the threads that joined. So one that's asleep, or that the
// system has paused before it joined, has its region run by the others.

part of loops

pub port Desks<K: Copy> {
  // Starts a thread's run.
  internal invite(thread: Int, region: Stretch, take order: Order<K>)

  // Returns the thread's order, unless there's none or it has been withdrawn.
  internal join(thread: Int) -> Order<K>?

  // Takes a chunk of what's left of a region below `limit`, if there's any, and says what remains.
  internal take_chunk(owner: Int, end: End, limit: Step, guide: Guide, pace: Pace?) -> Split?

  internal left(owner: Int) -> Stretch
  internal leave(thread: Int, take tally: Tally)

  // Ends a thread's run and returns what it did, or returns none if it's still working.
  internal collect(thread: Int) -> Tally?
}

type Seat<K> = away | invited(Order<K>) | inside | finished(Tally)

const nothing = Stretch { from: 0, to: 0 }

pub locked type Desk<K: Copy + Owned> {
  seat: Seat<K> = :away,
  left: Stretch = nothing,
  history: ProofOnly<History> = proof_only(history_of(nothing)),
}
  // Whichever threads come, in whatever order, no step is handed out twice or from outside the
  // region. Nor is one lost, unless it's at or past a limit that one of them gave.
  claim every step: Int {
    times = @history.chunks.count(chunk => holds(chunk, step)) + Int(holds(@left, step))
    times <= Int(holds(@history.region, step))
      and (times == Int(holds(@history.region, step)) or step >= @history.lowest_limit)
  }

// A desk's region in the current run, and what has been asked of it since.
spec data History { region: Stretch, chunks: [Stretch], lowest_limit: Int }

spec fn history_of(region: Stretch) -> History {
  History { region, chunks: [], lowest_limit: region.to }
}

// Returns what a team needs in order to pass kernels of one type to its threads. Provide it around
// `with_team`, as in `with loops.Desks = loops.new_desks<Job>() { … }`.
pub fn new_desks<K: Kernel>() -> List<Desk<K>> {
  List.filled_by(cores.most_threads + 1, _ => Desk<K> {})
}

pub Desk<K> is Desks<K> {
  fn invite(edit self, _thread: Int, region: Stretch, take order: Order<K>) {
    claim @left == region and @history == history_of(region) and @seat is :invited(_)

    @left = region
    @history = proof_only(history_of(region))
    @seat = :invited(order)
  }

  fn join(edit self, _thread: Int) -> Order<K>? {
    // An invitation lets its thread in once, and nothing else does.
    claim (result is not none) == (old @seat is :invited(_))
    claim if result is none { identical(self, old self) } else { @seat is :inside }

    match replace(edit @seat, :inside) {
      :invited(order) => order
      other => {
        @seat = other
        none
      }
    }
  }

  fn take_chunk(
    edit self,
    _owner: Int,
    end: End,
    limit: Step,
    guide: Guide,
    pace: Pace?,
  ) -> Split? {
    // It only refuses if nothing is left below the limit.
    claim (result is none) == (old @left.from >= min(old @left.to, limit))
    claim @history.region == old @history.region
    claim @history.lowest_limit == min(old @history.lowest_limit, limit)
    claim if result is some(split) {
      @history.chunks == old @history.chunks + [split.chunk]
        and split.rest == @left
        and split.chunk.from < split.chunk.to <= limit
        and @left.size() < (old @left).size()
    } else {
      @history.chunks == old @history.chunks and @left == old @left
    }

    @history = proof_only(History { ..@history, lowest_limit: min(@history.lowest_limit, limit) })
    needed = @left.below(limit)
    if needed.size() == 0 { return none }
    split = needed.split(end, guide, pace)
    @left = split.rest
    @history = proof_only(History { ..@history, chunks: @history.chunks + [split.chunk] })
    split
  }

  fn left(self, _owner: Int) -> Stretch { @left }

  fn leave(edit self, _thread: Int, take tally: Tally) {
    claim @seat is :finished(left_behind) and left_behind == tally

    @seat = :finished(tally)
  }

  fn collect(edit self, _thread: Int) -> Tally? {
    // A thread that's inside is waited for. Any other is shut out, and its tally is handed on.
    claim (result is none) == (old @seat is :inside)
    claim if result is none {
      identical(self, old self)
    } else {
      @seat is :away and @left.size() == 0
    }

    claim if old @seat is :finished(left_behind) { result == left_behind }

    if @seat is :inside { return none }

    // A stopped run leaves steps here. A helper that joins the next run before this desk has its
    // new region mustn't find them.
    @left = nothing
    @history = proof_only(history_of(nothing))
    if replace(edit @seat, :away) is :finished(tally) { tally } else { Tally {} }
  }
}
